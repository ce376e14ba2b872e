// How much of the processors the jobs can have between them, once other programs have had theirs.
import ./meter
import ./proc { Cpus }
import ./usage { Measurement }

type Round { elapsed: Duration, idle: Map<Int, Duration>, jobs: List<Measurement> }

// `idle` has each processor's idle time at the latest look.
pub type Capacity { idle: Map<Int, Duration>, rounds: Deque<Round> = Deque() }

pub fn Capacity.new(take idle: Map<Int, Duration>) -> Capacity { Capacity { idle } }

pub fn Capacity.add_round(
  edit self,
  elapsed: Duration,
  take idle: Map<Int, Duration>,
  take jobs: List<Measurement>,
) {
  @rounds.push_back(Round { elapsed, idle: proc.idle_between(@idle, idle), jobs })
  @idle = idle
  if @rounds.size > meter.recent_rounds { _ = @rounds.pop_front() }
}

fn Round.available(self, cpus: Cpus) -> F64 {
  var time = 0s
  for cpu, idle in @idle {
    if cpus.has(cpu) { time += idle }
  }

  for job in @jobs {
    if job.place.allowed.has_any(cpus) { time += job.used.ran }
  }

  min(usage.ratio(time, @elapsed), F64(cpus.size))
}

// Returns how many of these processors were idle or ran a job. It takes the best recent round, so
// that another program's short burst, or a job's unmeasured last round, raises no alarm.
pub fn Capacity.of(self, cpus: Cpus) -> F64 {
  var best = 0.0
  for round in @rounds { best = max(best, round.available(cpus)) }
  best
}

// Returns how many of the machine's processors neither were idle nor ran a job.
pub fn Capacity.taken_by_others(self) -> F64 { F64(@idle.size) - @of(Set.of(@idle.keys())) }
