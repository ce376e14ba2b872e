// Measures who has the processors, for looking ahead. A job that's being helped runs partly on a
// paused job's time, so only the time in which no job is paused is counted.
import ./crowd { Crowd, Tenant }
import ./glances { Seen }
import ./linux
import ./looks { Look }
import ./meter
import ./processes { Table }
import ./snapshot { Snapshot }
import ./usage { Placement, Usage }

// A job goes by the pid that was listed for it.
type Owner = job(pid: Int) | other(pid: Int)

// What a look found. `idle` has each processor's idle time.
data Count { at: MonotonicTime, idle: Map<Int, Duration>, snapshots: Map<Owner, Snapshot> }

data Use { used: Usage, place: Placement }

// What was added between two counts.
data Span { elapsed: Duration, idle: Map<Int, Duration>, by_owner: Map<Owner, Use> }

// `followed` has the other programs that the next look should read. The time of those that aren't
// followed shows only in the processors' totals.
pub type Census { since: Count, spans: Deque<Span> = Deque(), pub readonly followed: List<Int> }

// Returns the processes that want a processor, or have had one since the earlier table.
pub fn active(earlier: Table, later: Table) -> List<Int> {
  later.stats.filter_map((pid, stat) => {
    has_run = earlier.stats.get(pid) is some(had) and stat.cpu != had.cpu
    if has_run or stat.state is :runnable { pid } else { none }
  })
}

fn pids_in_jobs(look: Look) -> Set<Int> {
  var pids = Set<Int>()
  for reading in look.readings {
    snapshot = reading.snapshot else continue
    for process in snapshot.processes { pids.add(process.pid) }
  }

  pids
}

// `jobs` has the pid of the job that each of the look's readings is of.
fn Count.new(jobs: [Int], look: Look) -> Count {
  var snapshots = Map<Owner, Snapshot>()
  for at, reading in look.readings {
    if reading.snapshot is some(snapshot) { snapshots[:job(jobs[at])] = snapshot }
  }

  in_jobs = pids_in_jobs(look)
  for pid, snapshot in look.others {
    if not in_jobs.has(pid) { snapshots[:other(pid)] = snapshot }
  }

  Count { at: look.began, idle: look.idle, snapshots }
}

pub fn Census.new(jobs: [Int], first: Look) -> Census {
  in_jobs = pids_in_jobs(first)
  Census {
    since: Count.new(jobs, first),
    followed: first.others.keys().filter(pid => not in_jobs.has(pid)),
  }
}

// Call this after a pause, to leave out the round so far.
pub fn Census.skip_to(edit self, jobs: [Int], look: Look) { @since = Count.new(jobs, look) }

// `earlier` has the machine's processes at the start of the round.
pub fn Census.add_round(edit self, jobs: [Int], look: Look, earlier: Table) {
  until = Count.new(jobs, look)
  span = @span_until(until)

  // One that's starved may not have run, and its first thread may be asleep.
  var followed = Set.of(active(earlier, look.all))
  for owner, use in span.by_owner {
    if owner is :other(pid) and use.used.waited * 10 > span.elapsed { followed.add(pid) }
  }

  @followed = followed.difference(pids_in_jobs(look)).keys()
  @since = until
  @spans.push_back(span)
  if @spans.size > meter.recent_rounds { _ = @spans.pop_front() }
}

fn Census.span_until(self, until: Count) -> Span {
  var span = Span { elapsed: until.at - @since.at, idle: Map(), by_owner: Map() }
  for cpu, total in until.idle {
    if @since.idle.get(cpu) is some(earlier) { span.idle[cpu] = max(total - earlier, 0s) }
  }

  for owner, earlier in @since.snapshots {
    if until.snapshots.get(owner) is some(later) {
      (used, place) = usage.between(earlier, later, span.elapsed, Seen {})
      if not later.threads.is_empty() { span.by_owner[owner] = Use { used, place } }
    } else if owner is :job(_) and @spans.last()?.by_owner.get(owner) is some(last) {
      // Nothing records the last round of a job that has ended. It had its share at most.
      share = usage.ratio(last.used.ran, last.used.elapsed)
      ran = meter.time_for(share * span.elapsed.float_seconds(), 1.0)
      span.by_owner[owner] = Use { used: Usage { elapsed: span.elapsed, ran }, place: last.place }
    }
  }

  span
}

fn Use.tenant(self, kind: crowd.Kind, elapsed: Duration) -> Tenant {
  Tenant {
    kind,
    share: usage.ratio(@used.ran, elapsed),
    wants: usage.ratio(@used.ran + @used.waited, elapsed),
    allowed: @place.allowed,
    groups: if @place.groups.keys() is [group] { linux.enclosing_groups(group) } else { none },
  }
}

// Returns the tenants of the recent rounds. Those jobs that are `running` come first, in that
// order.
fn Census.tenants(self, running: [Int], elapsed: Duration) -> List<Tenant> {
  var totals = Map.of(running, pid => (Owner.job(pid), Use { used: Usage {}, place: Placement {} }))
  for span in @spans {
    for owner, use in span.by_owner {
      totals[owner] = Use { ..use, used: use.used.plus(totals.get(owner)?.used else Usage {}) }
    }
  }

  totals.map((owner, total) => match owner {
    :job(pid) => total.tenant(if running.has(pid) { :job } else { :ended }, elapsed)
    :other(_) => total.tenant(:other, elapsed)
  })
}

// The jobs that are `running` are its first tenants, in that order.
pub fn Census.crowd(self, running: [Int]) -> Crowd {
  var elapsed = 0s, busy = Map<Int, Duration>()
  for span in @spans {
    elapsed += span.elapsed
    for cpu, idle in span.idle { busy.get_or_insert(cpu, 0s) += span.elapsed - idle }
  }

  Crowd.new(
    @tenants(running, elapsed),
    Map.of(busy.entry_list(), cpu => (cpu.key, usage.ratio(cpu.value, elapsed))),
  )
}
