// How much of the processors the jobs can have between them, once other programs have had theirs.
import ./meter
import ./proc { Cpus }
import ./usage

// The processor time that a job had in a round, and where it may run.
pub data Use { allowed: Cpus, ran: Duration }

type Round { elapsed: Duration, idle: Map<Int, Duration>, job_uses: List<Use> }

// `idle` has each processor's idle time at the latest look.
pub type Capacity { idle: Map<Int, Duration>, rounds: Deque<Round> = Deque() }

pub fn Capacity.new(take idle: Map<Int, Duration>) -> Capacity { Capacity { idle } }

pub fn Capacity.add_round(
  edit self,
  elapsed: Duration,
  take idle: Map<Int, Duration>,
  take job_uses: List<Use>,
) {
  var added = Map<Int, Duration>()
  for cpu, total in idle {
    // A processor may have just come online, and its count of waits for a disk can go back.
    if @idle.get(cpu) is some(earlier) { added[cpu] = max(total - earlier, 0s) }
  }

  @idle = idle
  @rounds.push_back(Round { elapsed, idle: added, job_uses })
  if @rounds.size > meter.recent_rounds { _ = @rounds.pop_front() }
}

fn Round.available(self, cpus: Cpus) -> F64 {
  var time = 0s
  for cpu, idle in @idle {
    if cpus.has(cpu) { time += idle }
  }

  for used in @job_uses {
    if used.allowed.has_any(cpus) { time += used.ran }
  }

  min(usage.ratio(time, @elapsed), F64(cpus.size))
}

// Returns how many of these processors were idle or ran a job. It takes the best recent round, so
// that another program's short burst, or a job's unmeasured last round, raises no alarm.
pub fn Capacity.of(self, cpus: Cpus) -> F64 {
  var best = 0.0
  for round in @rounds { best = max(best, round.available(cpus)) }
  best
}

// Returns how many of the machine's processors neither were idle nor ran a job.
pub fn Capacity.taken_by_others(self) -> F64 { F64(@idle.size) - @of(Set.of(@idle.keys())) }
