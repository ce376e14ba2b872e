// Measures one job's processor time per record, and forecasts how long it still needs.
import ./usage { Usage }

// A share changes as soon as the competition does, so it's taken from only a few rounds.
pub const recent_rounds = 5

// The cost of a record changes slowly, so it's taken from this many of the job's reports.
const kept_reports = 120

// The time that a job needs if it has come to a halt. A deadline can be further off than `forever`.
pub const endless = 1us * (1 << 60)

// `work` is the processor time that's left, and `needs` is how long that takes at the job's recent
// share. `needs_at_worst` is the cautious figure, for deciding what the job can spare. A forecast
// `is_settled` once it has enough rounds behind it to warn, or to do something that can't be
// undone.
pub data Forecast {
  per_record: F64,
  work: Duration,
  needs: Duration,
  needs_at_worst: Duration,
  is_settled: Bool,
} where 0s <= @needs <= @needs_at_worst

// A round in which the count was seen to rise, and the job's whole usage by then. Measuring from
// one rise to another works even for a job that seldom reports. The rise itself may have come
// at any time in the `lag`, which is the processor time since the count was last read.
type Mark { round: Int, done: Size, used: Usage, lag: Duration }

pub type Meter {
  round: Int = 0,
  used: Usage = Usage {},
  recent: Deque<Usage> = Deque(),
  marks: Deque<Mark> = Deque(),
  ran_when_counted: Duration = 0s,
  pub readonly done: Size? = none,
}

pub fn Meter.new() -> Meter { Meter {} }

pub fn Meter.add_round(edit self, used: Usage) {
  @round += 1
  @used = @used.plus(used)
  @recent.push_back(used)
  if @recent.size > recent_rounds { _ = @recent.pop_front() }
}

pub fn Meter.add_count(edit self, done: Size) {
  lag = @used.ran - replace(edit @ran_when_counted, @used.ran)
  previous = replace(edit @done, done) else return
  if done < previous {
    @marks.clear()  // The job has started over, or the last count was wrong.
  } else if done > previous {
    @marks.push_back(Mark { round: @round, done, used: @used, lag })
    if @marks.size > kept_reports { _ = @marks.pop_front() }
  }
}

// Call this when the job's priority has changed, since its old share then says too much.
pub fn Meter.forget_share(edit self) { @recent.clear() }

pub fn Meter.recent_usage(self) -> Usage {
  var sum = Usage {}
  for used in @recent { sum = sum.plus(used) }
  sum
}

// Returns none until the count has risen twice, and once there are no records left.
pub fn Meter.forecast(self, records: Int) -> Forecast? {
  if @marks.size < 2 or @recent.size == 0 { return none }
  first = @marks[0]
  last = @marks[@marks.size - 1]
  if last.done >= records { return none }

  // A job that keeps running but has stopped reporting is getting dearer. At best, another report
  // as large as the last is about to come.
  left = records - last.done
  measured = last.done - first.done
  with_next = measured + last.done - @marks[@marks.size - 2].done
  spent = last.used.ran - first.used.ran
  ran = @used.ran - first.used.ran
  work = max(scaled(spent, left, measured), scaled(ran, left, with_next))

  // The records may have cost more than was measured, by the first rise's lag. This allows for an
  // average round at least.
  rounds = max(last.round - first.round, 1)
  work_at_worst = max(scaled(work, rounds + 1, rounds), scaled(spent + first.lag, left, measured))

  // A job with phases may be in a quick one now.
  lately = @recent_usage()
  needs = at_share(work, lately.ran, lately.elapsed)
  needs_at_worst = max(
    at_share(work_at_worst, lately.ran, lately.elapsed),
    at_share(work_at_worst, ran, @used.elapsed - first.used.elapsed),
  )

  Forecast {
    per_record: max(spent.float_seconds() / F64(measured), ran.float_seconds() / F64(with_next)),
    work,
    needs,
    needs_at_worst: max(needs, needs_at_worst),
    is_settled: @recent.size == recent_rounds and rounds >= recent_rounds - 1,
  }
}

// Returns `time * part / whole`, rounded up.
fn scaled(time: Duration, part: Int, whole: Int) -> Duration {
  if time == endless or part <= 0 or whole <= 0 { return endless }
  1us * (max(time, 0s).micros().mul_div(part, whole, :ceiling) else return endless)
}

// How long some work takes a job that runs for `ran` in each `elapsed`.
fn at_share(work: Duration, ran: Duration, elapsed: Duration) -> Duration {
  scaled(work, elapsed.micros(), ran.micros())
}

// How long some seconds of work take on that many processors.
pub fn time_for(work: F64, processors: F64) -> Duration {
  if processors <= 0.0 { return endless }
  Duration.from_float_seconds(work / processors) else endless
}
