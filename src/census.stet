// Measures who has the processors, for looking ahead. A job that's being helped runs partly on a
// paused job's time, so only the time in which no job is paused is counted.
import ./crowd { Crowd, Tenant }
import ./looks { Look }
import ./meter
import ./proc
import ./processes { Table }
import ./snapshot { Snapshot }
import ./usage { Measurement, Usage }

// A job goes by the pid that was listed for it.
type Owner = job(pid: Int) | other(pid: Int)

// What a look found. `idle` has each processor's idle time.
data Count { at: MonotonicTime, idle: Map<Int, Duration>, snapshots: Map<Owner, Snapshot> }

// What was added between two counts.
data Period { elapsed: Duration, idle: Map<Int, Duration>, by_owner: Map<Owner, Measurement> }

// `followed` has the other programs that the next look should read. The time of those that aren't
// followed shows only in the processors' totals.
pub type Census { since: Count, periods: Deque<Period> = Deque(), pub readonly followed: List<Int> }

// Returns the processes that want a processor, or have had one since the earlier table.
pub fn active(earlier: Table, later: Table) -> List<Int> {
  later.stats.filter_map((pid, stat) => {
    has_run = earlier.stats.get(pid) is some(had) and stat.cpu != had.cpu
    if has_run or stat.state is :runnable { pid } else { none }
  })
}

fn pids_in_jobs(look: Look) -> Set<Int> {
  var pids = Set<Int>()
  for reading in look.readings {
    snapshot = reading.snapshot else continue
    for process in snapshot.processes { pids.add(process.pid) }
  }

  pids
}

// `jobs` has the pid of the job that each of the look's readings is of.
fn Count.new(jobs: [Int], look: Look) -> Count {
  var snapshots = Map<Owner, Snapshot>()
  for at, reading in look.readings {
    if reading.snapshot is some(snapshot) { snapshots[:job(jobs[at])] = snapshot }
  }

  in_jobs = pids_in_jobs(look)
  for pid, snapshot in look.others {
    if not in_jobs.has(pid) { snapshots[:other(pid)] = snapshot }
  }

  Count { at: look.began, idle: look.idle, snapshots }
}

pub fn Census.new(jobs: [Int], first: Look) -> Census {
  in_jobs = pids_in_jobs(first)
  Census {
    since: Count.new(jobs, first),
    followed: first.others.keys().filter(pid => not in_jobs.has(pid)),
  }
}

// Call this after a pause, to leave out the round so far.
pub fn Census.skip_to(edit self, jobs: [Int], look: Look) { @since = Count.new(jobs, look) }

// `earlier` has the machine's processes at the start of the round.
pub fn Census.add_round(edit self, jobs: [Int], look: Look, earlier: Table) {
  until = Count.new(jobs, look)
  period = @period_until(until)

  // One that's starved may not have run, and its first thread may be asleep.
  var followed = Set.of(active(earlier, look.all))
  for owner, measured in period.by_owner {
    if owner is :other(pid) and measured.used.waited * 10 > period.elapsed { followed.add(pid) }
  }

  @followed = followed.difference(pids_in_jobs(look)).keys()
  @since = until
  @periods.push_back(period)
  if @periods.size > meter.recent_rounds { _ = @periods.pop_front() }
}

fn Census.period_until(self, until: Count) -> Period {
  elapsed = until.at - @since.at
  var by_owner = Map<Owner, Measurement>()
  for owner, earlier in @since.snapshots {
    if until.snapshots.get(owner) is some(later) {
      if not later.threads.is_empty() {
        by_owner[owner] = usage.between(earlier, later, elapsed, none)
      }
    } else if owner is :job(_) and @periods.last()?.by_owner.get(owner) is some(last) {
      by_owner[owner] = final_round(last, elapsed)
    }
  }

  Period { elapsed, idle: proc.idle_between(@since.idle, until.idle), by_owner }
}

// Nothing records the last round of a job that has ended. It had its `last` share at most.
fn final_round(last: Measurement, elapsed: Duration) -> Measurement {
  share = usage.ratio(last.used.ran, last.used.elapsed)
  ran = meter.time_for(share * elapsed.float_seconds(), 1.0)
  Measurement { used: Usage { elapsed, ran }, place: last.place }
}

fn tenant(total: Measurement, kind: crowd.Kind, elapsed: Duration) -> Tenant {
  Measurement { used, place, .. } = total
  Tenant {
    kind,
    share: usage.ratio(used.ran, elapsed),
    wants: usage.ratio(used.ran + used.waited, elapsed),
    allowed: place.allowed,
    groups: if place.groups.keys() is [group] { group.nesting() } else { none },
  }
}

// Returns the tenants of the recent rounds. Those jobs that are `running` come first, in that
// order.
fn Census.tenants(self, running: [Int], elapsed: Duration) -> List<Tenant> {
  var totals = Map.of(running, pid => (Owner.job(pid), Measurement {}))
  for period in @periods {
    for owner, measured in period.by_owner {
      totals[owner] = Measurement {
        ..measured,
        used: measured.used.plus(totals.get(owner)?.used else Usage {}),
      }
    }
  }

  totals.map((owner, total) => match owner {
    :job(pid) => tenant(total, if running.has(pid) { :job } else { :ended }, elapsed)
    :other(_) => tenant(total, :other, elapsed)
  })
}

// The jobs that are `running` are its first tenants, in that order.
pub fn Census.crowd(self, running: [Int]) -> Crowd {
  var elapsed = 0s, busy = Map<Int, Duration>()
  for period in @periods {
    elapsed += period.elapsed
    for cpu, idle in period.idle { busy.get_or_insert(cpu, 0s) += period.elapsed - idle }
  }

  Crowd.new(
    @tenants(running, elapsed),
    Map.of(busy.entry_list(), cpu => (cpu.key, usage.ratio(cpu.value, elapsed))),
  )
}
