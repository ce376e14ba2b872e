// Finds the work that can't be done in time, however the processors are shared out.
import ./capacity { Capacity }
import ./meter
import ./outlook { Outlook }
import ./proc { Cpus }

// These jobs have `work` to do within `until_due`, and it takes `needs` on those processors.
pub data Shortfall {
  names: List<Text>,
  work: Duration,
  processors: F64,
  needs: Duration,
  until_due: Duration,
}

data Load {
  name: Text,
  work: Duration,
  demand: F64,
  is_blocked: Bool,
  until_due: Duration,
  allowed: Cpus,
} where @work >= 0s

// A job that's overdue has its own warning, and its work could be left until last.
fn load_of(job: Outlook) -> Load? {
  forecast = try job.forecast
  if not forecast.is_settled or job.until_due < 0s { return none }
  Load {
    name: job.name,
    work: forecast.work,
    demand: job.pace.demand,
    is_blocked: job.pace.bottleneck is :elsewhere,
    until_due: job.until_due,
    allowed: job.place.allowed,
  }
}

// A job can't use more processors than it has work for at once. If that's because it's waiting on
// something else, processors aren't what it's short of.
fn Load.is_too_long(self) -> Bool { not @is_blocked and is_too_much(@work, @demand, @until_due) }

fn is_too_much(work: Duration, processors: F64, time: Duration) -> Bool {
  meter.time_for(work.float_seconds(), processors) > time
}

// What counts toward a deadline: the jobs that are `due` by then, or all the work that's `needed`.
type Counting = due | needed

// Returns none if the job doesn't count toward that deadline.
fn Load.work_by(self, deadline: Duration, counting: Counting) -> Duration? {
  claim if @until_due <= deadline { result == @work } else { result is none or counting is :needed }
  claim if result is some(part) { 0s <= part <= @work }

  if @until_due <= deadline { return @work }
  if counting is :due or @is_blocked or @is_too_long() { return none }
  later = try Duration.from_float_seconds((@until_due - deadline).float_seconds() * @demand)
  if 0s <= later < @work { @work - later } else { none }
}

spec fn total_by(loads: [Load], deadline: Duration, counting: Counting) -> Duration {
  capped(loads.sum(load => (load.work_by(deadline, counting) else 0s).micros()))
}

spec fn capped(micros: Int) -> Duration { 1us * min(max(micros, 0), meter.endless.micros()) }

fn shortfall(
  loads: [Load],
  processors: F64,
  until_due: Duration,
  counting: Counting,
) -> Shortfall? {
  claim if result is some(found) { found.needs > until_due }
  claim if result is some(found) {
    every load in loads {
      if load.until_due <= until_due { found.names.has(load.name) }
    }
  }

  claim (result is not none)
    == is_too_much(total_by(loads, until_due, counting), processors, until_due)

  var work = 0s
  for at, load in loads {
    invariant work == total_by(loads[..at], until_due, counting)

    work += load.work_by(until_due, counting) else 0s
  }

  needs = meter.time_for(work.float_seconds(), processors)
  if needs <= until_due { return none }
  names = loads.filter(load => load.work_by(until_due, counting) is not none).map(load => load.name)
  Shortfall { names, work, processors, needs, until_due }
}

spec fn is_counted(job: Outlook) -> Bool {
  job.forecast is some(forecast) and forecast.is_settled and job.until_due >= 0s
}

spec fn work_due(job: Outlook, cpus: Cpus, deadline: Duration) -> Int {
  forecast = job.forecast else return 0
  is_due = is_counted(job) and cpus.has_all(job.place.allowed) and job.until_due <= deadline
  if is_due { forecast.work.micros() } else { 0 }
}

// Whether the jobs that are confined to these processors have too much work by this one's deadline.
spec fn is_overrun(job: Outlook, outlooks: [Outlook], cpus: Cpus, processors: F64) -> Bool {
  work = capped(outlooks.sum(other => work_due(other, cpus, job.until_due)))
  is_counted(job)
    and cpus.has_all(job.place.allowed)
    and is_too_much(work, processors, job.until_due)
}

spec fn is_by_deadline(loads: [Load]) -> Bool {
  every later in 0..loads.size {
    every at in 0..later { loads[at].until_due <= loads[later].until_due }
  }
}

fn confined_to(cpus: Cpus, outlooks: [Outlook]) -> List<Load> {
  claim every deadline: Duration {
    total_by(result, deadline, :due) == capped(outlooks.sum(job => work_due(job, cpus, deadline)))
  }

  claim every job in outlooks {
    if is_counted(job) and cpus.has_all(job.place.allowed) {
      any load in result { load.until_due == job.until_due and load.name == job.name }
    }
  }

  claim is_by_deadline(result)

  outlooks
    .filter_map(job => if cpus.has_all(job.place.allowed) { load_of(job) } else { none })
    .sorted_by(load => load.until_due)
}

// Returns the first deadline that the jobs confined to these processors can't all meet. One that
// whole jobs overrun is preferred, since that's plainer to read.
fn first_shortfall(outlooks: [Outlook], cpus: Cpus, processors: F64) -> Shortfall? {
  // It finds one whenever the jobs that are due by any of their deadlines have too much work.
  claim every last in outlooks {
    if is_overrun(last, outlooks, cpus, processors) { result is not none }
  }

  confined = confined_to(cpus, outlooks)
  first_of(confined, processors, :due) else first_of(confined, processors, :needed)
}

fn first_of(loads: [Load], processors: F64, counting: Counting) -> Shortfall? {
  claim (result is not none) == any load in loads {
    is_too_much(total_by(loads, load.until_due, counting), processors, load.until_due)
  }

  for load in loads {
    if shortfall(loads, processors, load.until_due, counting) is some(found) { return found }
  }

  none
}

// Returns the last deadline that they can't all meet, which names every job that's at risk.
fn last_shortfall(outlooks: [Outlook], cpus: Cpus, processors: F64) -> Shortfall? {
  claim every job in outlooks {
    if is_overrun(job, outlooks, cpus, processors) {
      result is some(found) and found.names.has(job.name)
    }
  }

  last_of(confined_to(cpus, outlooks), processors)
}

fn last_of(loads: [Load], processors: F64) -> Shortfall? {
  proved require is_by_deadline(loads)
  claim every load in loads {
    if is_too_much(total_by(loads, load.until_due, :due), processors, load.until_due) {
      result is some(found) and found.names.has(load.name)
    }
  }

  for load in reverse loads {
    if shortfall(loads, processors, load.until_due, :due) is some(found) { return found }
    if shortfall(loads, processors, load.until_due, :needed) is some(found) { return found }
  }

  none
}

fn shortfall_alone(job: Outlook) -> Shortfall? {
  claim if is_counted(job) and job.pace.bottleneck is not :elsewhere and job.forecast is some(own) {
    (result is not none) == is_too_much(own.work, job.pace.demand, job.until_due)
  }

  load = try load_of(job)
  if load.is_too_long() { shortfall([load], load.demand, load.until_due, :due) } else { none }
}

// Sets that overlap can have exponentially many unions. This is enough for all the unions of eight.
const most_places = 256

// Returns the sets of processors that may be overloaded: each job's, the unions of those that
// overlap, and all of them together.
fn places(outlooks: [Outlook]) -> List<Cpus> {
  claim every job in outlooks {
    if is_counted(job) { result.has(job.place.allowed) }
  }

  var own = List<Cpus>(), everywhere = Cpus()
  for job in outlooks {
    load = load_of(job) else continue
    own.push_unique(load.allowed)
    everywhere.add_all(load.allowed)
  }

  var found = copy own, next = 0
  while next < found.size < most_places {
    cpus = copy found[next]
    for other in own {
      if cpus.has_any(other) { found.push_unique(cpus.union(other)) }
    }

    next += 1
  }

  found.push_unique(everywhere)
  found
}

pub fn shortfalls(outlooks: [Outlook], available: Capacity) -> List<Shortfall> {
  // Each job is named if there's too much work before its own deadline.
  claim every cpus in places(outlooks) {
    every job in outlooks {
      if is_overrun(job, outlooks, cpus, available.of(cpus)) {
        any listed in result { listed.names.has(job.name) }
      }
    }
  }

  // No place's shortfall is left out, and nor is a job that's too long by itself.
  claim every cpus in places(outlooks) {
    if first_shortfall(outlooks, cpus, available.of(cpus)) returns some(first) {
      any listed in result { listed.names == first.names }
    }
  }

  claim every job in outlooks {
    if shortfall_alone(job) returns some(own) {
      any listed in result { listed.names == own.names }
    }
  }

  crowded = places(outlooks)
  firsts = crowded.filter_map(cpus => first_shortfall(outlooks, cpus, available.of(cpus)))
  lasts = crowded.filter_map(cpus => last_shortfall(outlooks, cpus, available.of(cpus)))
  without_repeats(firsts + lasts + outlooks.filter_map(job => shortfall_alone(job)))
}

fn without_repeats(found: [Shortfall]) -> List<Shortfall> {
  claim every one in found {
    any kept in result { kept.names == one.names }
  }

  var distinct = List<Shortfall>()
  for one in found {
    if not distinct.any(kept => kept.names == one.names) { distinct.push(one) }
  }

  distinct
}
