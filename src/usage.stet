// How a job spent the time between two snapshots, and what held it back.
import ./glances { Seen }
import ./proc { Cpus, Nice, Times }
import ./scheduling { Group }
import ./snapshot { Snapshot, Thread }

// `elapsed` leaves out the controller's own pauses, so a forecast says what happens if the job is
// left alone. `ran` and `waited`, for a processor, are sums over all its threads. `busiest` is the
// longest that one thread ran and waited in each round. `asleep` is how long none did either, which
// is an estimate if there are several. `borrowed` is the part of `ran` that the job had only
// because others were paused. It's an estimate too, and may be negative.
pub data Usage {
  elapsed: Duration = 0s,
  ran: Duration = 0s,
  waited: Duration = 0s,
  busiest: Duration = 0s,
  asleep: Duration = 0s,
  borrowed: Duration = 0s,
}

// The processors that a job's busy threads may run on, those that they were last on, the
// scheduling groups that they're in, and the priority of the most favored of them.
pub data Placement {
  allowed: Cpus = Set(),
  current: Cpus = Set(),
  groups: Set<Group> = Set(),
  busy_nice: Nice = 19,
}

// What two snapshots show of a job. If it `has_ended_workers`, some of its time is that of workers
// that ended in between, and its wait is an estimate.
pub data Measurement {
  used: Usage = Usage {},
  place: Placement = Placement {},
  has_ended_workers: Bool = false,
}

pub table Bottleneck | label: Str {
  contention         | "processors"
  elsewhere          | "something else"
  own_speed          | "nothing"
}

// `share` is how many processors a job gets, and `demand` is how many it would use if it were
// alone.
pub data Pace { share: F64, demand: F64, bottleneck: Bottleneck }

pub fn Usage.plus(self, other: Usage) -> Usage {
  claim result.ran == @ran + other.ran and result.elapsed == @elapsed + other.elapsed
  claim result.borrowed == @borrowed + other.borrowed

  Usage {
    elapsed: @elapsed + other.elapsed,
    ran: @ran + other.ran,
    waited: @waited + other.waited,
    busiest: @busiest + other.busiest,
    asleep: @asleep + other.asleep,
    borrowed: @borrowed + other.borrowed,
  }
}

spec fn is_same_thread(a: Thread, b: Thread) -> Bool {
  a.id == b.id and a.stat.start_time == b.stat.start_time
}

// No time is counted twice, so a thread's whole time counts only if it's new.
spec fn is_added_by(added: Times, thread: Thread, earlier: Snapshot) -> Bool {
  if any had in earlier.threads { is_same_thread(had, thread) } {
    any had in earlier.threads {
      is_same_thread(had, thread) and is_rise(added, had.times, thread.times)
    }
  } else {
    added == thread.times
  }
}

spec fn is_rise(added: Times, had: Times, has: Times) -> Bool {
  if had.ran <= has.ran and had.waited <= has.waited {
    added.ran == has.ran - had.ran and added.waited == has.waited - had.waited
  } else {
    added.ran == 0s and added.waited == 0s
  }
}

// Returns what each of the later snapshot's threads has added to its times.
pub fn thread_times(earlier: Snapshot, later: Snapshot) -> List<Times> {
  claim result.size == later.threads.size
  claim every at, thread in later.threads { is_added_by(result[at], thread, earlier) }

  known = Map.of(earlier.threads, thread => ((thread.id, thread.stat.start_time), thread.times))
  later.threads.map(thread => {
    had = known.get((thread.id, thread.stat.start_time)) else return thread.times

    // A thread that calls exec takes over the first one's id, so the counts can go back.
    if thread.times.ran < had.ran or thread.times.waited < had.waited {
      return Times { ran: 0s, waited: 0s }
    }

    Times { ran: thread.times.ran - had.ran, waited: thread.times.waited - had.waited }
  })
}

// A thread that did little, such as a wrapper script, may be allowed where the real work isn't.
fn placement(later: Snapshot, added: [Times]) -> Placement {
  busiest = added.map(times => times.awake()).max() else return Placement {}
  var place = Placement {}
  for at, thread in later.threads {
    if added[at].awake() * 10 < busiest { continue }
    place.allowed.add_all(thread.allowed)
    place.current.add(thread.stat.processor)
    place.groups.add(thread.group)
    place.busy_nice = min(place.busy_nice, thread.stat.nice)
  }

  place
}

spec fn total_ran(added: [Times]) -> Duration {
  last = added.last() else return 0s
  total_ran(added[..added.size - 1]) + last.ran
}

// `seen` is none if there were no glances at the job.
pub fn between(earlier: Snapshot, later: Snapshot, elapsed: Duration, seen: Seen?) -> Measurement {
  // A job ran for as long as its threads did, or longer if its processes' totals say so.
  claim result.used.elapsed == elapsed and result.used.borrowed == 0s
  claim result.used.ran >= total_ran(thread_times(earlier, later))
  claim result.used.ran <= max(total_ran(thread_times(earlier, later)), later.cpu - earlier.cpu)

  added = thread_times(earlier, later)
  place = placement(later, added)
  present = sum_of(added)
  total = process_time(earlier, later, elapsed, place)
  awake = seen.map(glanced => time_awake(glanced, elapsed))
  has_ended_workers = have_workers_ended(earlier, later, total, present)
  Times { ran, waited } = if has_ended_workers {
    Times { ran: total, waited: estimated_wait(total, present, awake, later, elapsed) }
  } else {
    present
  }

  // A job is taken to be asleep unless it was seen to be awake, so nobody is slowed on a guess.
  busiest = added.map(times => times.awake()).max() else 0s
  asleep = max(elapsed - max(awake else 0s, busiest), 0s)
  Measurement { used: Usage { elapsed, ran, waited, busiest, asleep }, place, has_ended_workers }
}

fn sum_of(added: [Times]) -> Times {
  claim result.ran == total_ran(added)

  var sum = Times { ran: 0s, waited: 0s }
  for times in added {
    sum = Times { ran: sum.ran + times.ran, waited: sum.waited + times.waited }
  }

  sum
}

// The rise in the processes' totals, which are all that show the threads and children that have
// ended. One that ends during a look may be counted twice, so it's kept to what the job could use.
fn process_time(
  earlier: Snapshot,
  later: Snapshot,
  elapsed: Duration,
  place: Placement,
) -> Duration {
  min(later.cpu - earlier.cpu, elapsed * place.allowed.size)
}

// Each process's total is a sum of four counts that are rounded to a tick. An allowance that grew
// with the workers would let idle ones hide the time of those that have ended.
const rounding = proc.tick * 4

// Whether the job's `total` time has more than rounding besides that of its `present` threads.
fn have_workers_ended(earlier: Snapshot, later: Snapshot, total: Duration, present: Times) -> Bool {
  later.ended_cpu > earlier.ended_cpu + rounding and total > present.ran + rounding
}

// Returns how long workers that `ran` for so long in all waited for a processor. Nothing records
// that for those that have ended.
fn estimated_wait(
  ran: Duration,
  present: Times,
  awake: Duration?,
  later: Snapshot,
  elapsed: Duration,
) -> Duration {
  runnable = later.threads.count(thread => thread.stat.state is :runnable)
  wanted = match awake {
    some(time) => time_wanted(ran, present, time, runnable)
    none => elapsed * runnable  // This is only a guess, which gets the glances started.
  }

  max(present.waited, wanted - ran)
}

// Returns how long they ran or wanted to. One did whenever the job was `awake`. Others count only
// as far as both the number that are `runnable` now and the waiting of those `present` bear it out.
fn time_wanted(ran: Duration, present: Times, awake: Duration, runnable: Int) -> Duration {
  by_number = awake * runnable
  by_waiting = ran.micros().mul_div(present.awake().micros(), max(present.ran.micros(), 1), :floor)
  max(awake, min(by_number, 1us * (by_waiting else by_number.micros())))
}

fn time_awake(seen: Seen, elapsed: Duration) -> Duration {
  awake = elapsed.float_seconds() * ratio(seen.awake, seen.awake + seen.asleep)
  Duration.from_float_seconds(awake) else panic("it's a part of elapsed")
}

// Returns how much longer a job ran in a `round` with a pause than it would have at the share that
// it had in the `rest` of that round, once the paused jobs had been `resumed`.
pub fn borrowed(
  round: Measurement,
  resumed: Snapshot,
  later: Snapshot,
  rest: Duration,
) -> Duration {
  unhelped = between(resumed, later, rest, none)
  var ran = unhelped.used.ran

  // The rest may be too short to tell workers that have ended from rounding. So if the whole round
  // had some, this goes by the processes' totals too.
  if round.has_ended_workers {
    ran = max(ran, process_time(resumed, later, rest, unhelped.place))
  }

  own = round.used.elapsed.float_seconds() * ratio(ran, rest)
  round.used.ran
    - (Duration.from_float_seconds(own) else panic("a share is only so many processors"))
}

// The job was awake for at least as long as its busiest thread, and at most as long as all of them
// in turn. Where those are close, there's nothing to learn from glancing at it.
pub fn Usage.needs_glances(self) -> Bool {
  (min(@ran + @waited, @elapsed) - @busiest) * 10 > @elapsed
}

// The line for `asleep` is below a half, to leave room for the glances' error.
fn Usage.is_mostly_asleep(self) -> Bool { @busiest * 2 < @elapsed and @asleep > @elapsed / 5 * 2 }

// The time in which the job neither had a processor nor wanted one, if its threads took turns. If
// they overlapped it was longer.
pub fn Usage.blocked(self) -> Duration { max(@elapsed - @ran - @waited, 0s) }

// A job that would run at most 5% faster alone has nothing worth gaining from the others.
fn Usage.would_gain(self, processors: Int) -> Bool {
  @waited * 20 > @ran + @blocked() and @elapsed * processors * 20 > @ran * 21
}

// It waited for processors longer than for all else, and would have run over 5% faster without
// that.
spec fn Usage.is_crowded_out(self, processors: Int) -> Bool {
  (elapsed, ran, waited) = (@elapsed.micros(), @ran.micros(), @waited.micros())
  blocked = max(elapsed - ran - waited, 0)
  waited > blocked
    and (ran + blocked + waited) * 100 > (ran + blocked) * 105
    and elapsed * processors * 100 > ran * 105
}

// Sums of Durations are exact while their parts are under a thousand years or so.
spec fn Usage.is_in_range(self) -> Bool {
  every time in [@elapsed, @ran, @waited, @busiest] { 0 <= time.micros() < 1 << 55 }
}

pub fn Usage.pace(self, processors: Int) -> Pace {
  claim if result.bottleneck is :contention { @waited > @blocked() }

  // However long its threads waited in all, a job that slept for most of the time isn't short of
  // processors.
  claim if @elapsed / 2 < @asleep <= @elapsed - @busiest and @elapsed > 0s {
    result.bottleneck is :elsewhere
  }

  // A job that's mostly awake is found to be short of processors just when it is.
  claim if @is_in_range() and (@asleep <= @elapsed / 5 * 2 or @busiest * 2 >= @elapsed) {
    (result.bottleneck is :contention) == @is_crowded_out(processors)
  }

  share = ratio(@ran, @elapsed)
  unhindered = if @blocked() > 0s {
    ratio(@ran, @ran + @blocked())
  } else {
    ratio(@ran + @waited, @elapsed)
  }

  // Threads beyond the number of processors only wait for each other.
  demand = min(unhindered, F64(processors))
  if @is_mostly_asleep() {
    // However fast it ran, it would still have to sleep.
    return Pace { share, demand: min(demand, ratio(@ran, @asleep)), bottleneck: :elsewhere }
  }

  bottleneck: Bottleneck = if @waited > @blocked() {
    if @would_gain(processors) { :contention } else { :own_speed }
  } else {
    if @blocked() * 10 > @elapsed { :elsewhere } else { :own_speed }
  }

  Pace { share, demand, bottleneck }
}

// The share that the job could reach if it never waited for a processor. Its demand says too much
// if its workers overlap and also sleep, so then each is taken to sleep as long as the busiest did.
pub fn Usage.top_speed(self, processors: Int) -> F64 {
  pace = @pace(processors)
  if pace.bottleneck is :elsewhere { return pace.share }

  // Workers that take turns overlap a little as they hand over. Any that sleep by chance, and
  // overlap no more than this, are all asleep for longer.
  takes_turns = (@ran + @waited) * 3 <= @elapsed * 4 and @asleep * 10 <= @elapsed
  if takes_turns { return min(pace.demand, 1.0) }
  awake = min(ratio(@busiest, @elapsed), 1.0)
  time_alone = awake * ratio(@ran, @ran + @waited) + (1.0 - awake)
  if time_alone > 0.0 { min(pace.demand, pace.share / time_alone) } else { 0.0 }
}

// Returns how many processors were busy, on average. Nothing is used in no time.
pub fn ratio(used: Duration, elapsed: Duration) -> F64 {
  if elapsed > 0s { used.float_seconds() / elapsed.float_seconds() } else { 0.0 }
}
