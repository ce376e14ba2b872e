// Measures one job's processor time per record, and forecasts how long it still needs.
import ./usage { Usage }

// A share changes as soon as the competition does, so it's taken from only a few rounds.
pub const recent_rounds = 5

// The cost of a record changes slowly, so it's taken from this many of the job's reports.
const kept_reports = 120

// It may have risen, so the cautious forecast also takes it from just this many rounds. Allowing
// for a rise that was seen a round late then keeps back about a twentieth of a job's time.
const latest_cost_rounds = 20

// The time that a job needs if it has come to a halt. A deadline can be further off than `forever`.
pub const endless = 1us * (1 << 60)

// `work` is the processor time that's left, and `needs` is how long that takes at the job's recent
// share. `work_at_worst` and `needs_at_worst` are the cautious figures, for deciding what the job
// can spare. A forecast `is_settled` once it has enough rounds behind it to warn, or to do
// something that can't be undone.
pub data Forecast {
  per_record: F64,
  work: Duration,
  needs: Duration,
  work_at_worst: Duration,
  needs_at_worst: Duration,
  is_settled: Bool,
} where @work >= 0s and 0s <= @needs <= @needs_at_worst

// A round in which the count was seen to rise, and the job's whole usage by then. Measuring from
// one rise to another works even for a job that seldom reports. The rise itself may have come
// at any time in the `lag`, which is the processor time since the count was last read.
type Mark { round: Int, done: Size, used: Usage, lag: Duration }

pub type Meter {
  round: Int = 0,
  used: Usage = Usage {},
  recent: Deque<Usage> = Deque(),
  marks: Deque<Mark> = Deque(),
  ran_when_counted: Duration = 0s,
  pub readonly done: Size? = none,
}

pub fn Meter.new() -> Meter { Meter {} }

pub fn Meter.add_round(edit self, used: Usage) {
  claim @used == (old @used).plus(used)
  claim @recent.items()
    == ((old @recent).items() + [used])[if old @recent.size < 5 { 0 } else { 1 }..]
  claim identical(self, Meter { ..old self, round: @round, used: @used, recent: @recent })

  @round += 1
  @used = @used.plus(used)
  @recent.push_back(used)
  if @recent.size > recent_rounds { _ = @recent.pop_front() }
}

pub fn Meter.add_count(edit self, done: Size) {
  claim @done == done and @ran_when_counted == @used.ran and @used == old @used
  claim if old @done is some(earlier) and done != earlier {
    if done < earlier {
      @marks.size == 0
    } else {
      mark = Mark { round: @round, done, used: @used, lag: @used.ran - old @ran_when_counted }
      @marks.items() == ((old @marks).items() + [mark])[if old @marks.size < 120 { 0 } else { 1 }..]
    }
  } else {
    @marks.items() == (old @marks).items()
  }

  lag = @used.ran - replace(edit @ran_when_counted, @used.ran)
  previous = replace(edit @done, done) else return
  if done < previous {
    @marks.clear()  // The job has started over, or the last count was wrong.
  } else if done > previous {
    @marks.push_back(Mark { round: @round, done, used: @used, lag })
    if @marks.size > kept_reports { _ = @marks.pop_front() }
  }
}

// Call this when the job's priority has changed, since its old share then says too much.
pub fn Meter.forget_share(edit self) { @recent.clear() }

pub fn Meter.recent_usage(self) -> Usage {
  claim if every used in @recent { used.ran >= 0s } {
    result.ran.micros() == min(@recent.items().sum(used => used.ran.micros()), endless.micros())
  }

  claim if every used in @recent { used.elapsed >= 0s } {
    result.elapsed.micros()
      == min(@recent.items().sum(used => used.elapsed.micros()), endless.micros())
  }

  var sum = Usage {}
  for used in @recent { sum = sum.plus(used) }
  sum
}

// Whether a job that has run at that share would get this many microseconds of work done in `time`.
spec fn is_enough(time: Duration, work: Int, lately: Usage) -> Bool {
  time == endless
    or (lately.ran > 0s
      and lately.elapsed > 0s
      and time.micros() * lately.ran.micros() >= work * lately.elapsed.micros())
}

// It would also be enough without the time that the job had from others' pauses.
spec fn is_enough_unhelped(time: Duration, work: Int, used: Usage) -> Bool {
  is_enough(time, work, used)
    and is_enough(time, work, Usage { ..used, ran: used.ran - used.borrowed })
}

// A job's records may all have this `cost`, with its count reaching n after it has run for
// `start + cost * n`. Both are in microseconds.
spec data Steady { start: Int, cost: Int }

// The rise came after the count was read the time before, and by the time that it was seen.
spec fn Mark.agrees_with(self, job: Steady) -> Bool {
  @used.ran.micros() - @lag.micros() <= job.start + job.cost * @done <= @used.ran.micros()
}

// Returns none until the count has risen twice, and once there are no records left.
pub fn Meter.forecast(self, records: Int) -> Forecast? {
  claim (result is not none)
    == (@marks.size >= 2 and @recent.size > 0 and @marks[@marks.size - 1].done < records)

  // Five rounds of measuring settle it, whether or not the job goes on reporting.
  claim if result is some(found) {
    found.is_settled == (@recent.size == 5 and @round - @marks[0].round >= 4)
  }

  // The records that are left cost no less than those that were measured, and get the recent share.
  claim if result is some(found) {
    (first, last) = (@marks[0], @marks[@marks.size - 1])
    found.work == endless
      or found.work.micros() * (last.done - first.done)
        >= (last.used.ran - first.used.ran).micros() * (records - last.done)
  }

  claim if result is some(found) { is_enough(found.needs, found.work.micros(), @recent_usage()) }
  claim if result is some(found) and found.work < endless {
    not is_enough(found.needs - 1us, found.work.micros(), @recent_usage())
  }

  // Whichever steady cost the job really has, it's done within the cautious figure, even if no
  // other job is paused again.
  claim if result is some(found) {
    (first, last) = (@marks[0], @marks[@marks.size - 1])
    every job: Steady {
      if first.agrees_with(job) and last.agrees_with(job) and job.cost > 0 {
        is_enough_unhelped(found.needs_at_worst, job.cost * (records - last.done), @recent_usage())
      }
    }
  }

  // So it is if the cost has changed, once there are 20 rounds between reports at the new one.
  claim if result is some(found) {
    last = @marks[@marks.size - 1]
    every since in 0..@marks.size {
      every job: Steady {
        if @marks[since].round + 20 <= last.round
            and job.cost > 0
            and every at in since..@marks.size { @marks[at].agrees_with(job) } {
          is_enough_unhelped(
            found.needs_at_worst,
            job.cost * (records - last.done),
            @recent_usage(),
          )
        }
      }
    }
  }

  if @marks.size < 2 or @recent.size == 0 { return none }
  first = @marks[0]
  last = @marks[@marks.size - 1]
  if last.done >= records { return none }

  // A job that keeps running but has stopped reporting is getting dearer. At best, another report
  // as large as the last is about to come.
  left = records - last.done
  measured = last.done - first.done
  with_next = measured + last.done - @marks[@marks.size - 2].done
  spent = last.used.ran - first.used.ran
  ran = @used.ran - first.used.ran
  work = max(scaled(spent, left, measured), scaled(ran, left, with_next))

  // This allows for the first rise having been seen late by an average round at least.
  rounds = max(last.round - first.round, 1)
  overall = max(scaled(work, rounds + 1, rounds), most_work(first, last, left))
  latest = @marks[@start_of_latest_cost()]
  work_at_worst = max(overall, most_work(latest, last, left))

  // A job with phases may be in a quick one now. And others' pauses can end at any time, so what it
  // borrowed from them doesn't count toward either share.
  lately = @recent_usage()
  needs = at_share(work, lately.ran, lately.elapsed)
  long_run = Usage {
    elapsed: @used.elapsed - first.used.elapsed,
    ran,
    borrowed: @used.borrowed - first.used.borrowed,
  }

  needs_at_worst = max(at_own_share(work_at_worst, lately), at_own_share(work_at_worst, long_run))

  prove is_enough_unhelped(max(needs, needs_at_worst), work_at_worst.micros(), lately)
  prove every job: Steady {
    if (first.agrees_with(job) or latest.agrees_with(job))
        and last.agrees_with(job)
        and job.cost > 0 {
      is_enough_unhelped(max(needs, needs_at_worst), job.cost * left, lately)
    }
  }

  Forecast {
    per_record: max(spent.float_seconds() / F64(measured), ran.float_seconds() / F64(with_next)),
    work,
    needs,
    work_at_worst,
    needs_at_worst: max(needs, needs_at_worst),
    is_settled: @recent.size == recent_rounds and @round - first.round >= recent_rounds - 1,
  }
}

// Returns the position of the latest mark that's long enough before the last, or else the first.
fn Meter.start_of_latest_cost(self) -> Size {
  require @marks.size > 0
  claim result < @marks.size
  claim every at in 0..@marks.size {
    if @marks[at].round + latest_cost_rounds <= @marks[@marks.size - 1].round { at <= result }
  }

  for at in reverse 0..@marks.size {
    if @marks[at].round + latest_cost_rounds <= @marks[@marks.size - 1].round { return at }
  }

  0
}

// The work that's `left` at the most that the records between two marks can have cost, which is
// more than was measured by the earlier one's lag.
fn most_work(earlier: Mark, later: Mark, left: Int) -> Duration {
  claim every job: Steady {
    if earlier.agrees_with(job) and later.agrees_with(job) and job.cost > 0 and result < endless {
      result.micros() >= job.cost * left
    }
  }

  measured = later.done - earlier.done
  spent = later.used.ran - earlier.used.ran + earlier.lag
  work = scaled(spent, left, measured)
  prove every job: Steady {
    if earlier.agrees_with(job) and later.agrees_with(job) and job.cost > 0 and work < endless {
      work.micros() >= job.cost * left
    }
  } by {
    prove job.cost * left * measured <= work.micros() * measured
  }

  work
}

// Returns `time * part / whole`, rounded up.
fn scaled(time: Duration, part: Int, whole: Int) -> Duration {
  claim result >= 0s
  claim result == endless or (time < endless and part > 0 and whole > 0)
  claim result == endless or result.micros() * whole >= time.micros() * part
  claim if 0s <= time < endless and part > 0 and whole > 0 {
    (result.micros() - 1) * whole < time.micros() * part
  }

  if time == endless or part <= 0 or whole <= 0 { return endless }
  1us * (max(time, 0s).micros().mul_div(part, whole, :ceiling) else return endless)
}

// How long some work takes a job that runs for `ran` in each `elapsed`.
fn at_share(work: Duration, ran: Duration, elapsed: Duration) -> Duration {
  scaled(work, elapsed.micros(), ran.micros())
}

// How long it takes a job that has run as it did in `used`, if no other job is paused. A job that
// seems to have lost by the pauses isn't counted on to do better without them.
fn at_own_share(work: Duration, used: Usage) -> Duration {
  claim result >= 0s and is_enough_unhelped(result, work.micros(), used)

  max(
    at_share(work, used.ran, used.elapsed),
    at_share(work, used.ran - used.borrowed, used.elapsed),
  )
}

// How long some seconds of work take on that many processors.
pub fn time_for(work: F64, processors: F64) -> Duration {
  if processors <= 0.0 { return endless }
  Duration.from_float_seconds(work / processors) else endless
}
