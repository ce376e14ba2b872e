// Finds the work that can't be done in time, however the processors are shared out.
import ./capacity { Capacity }
import ./meter
import ./outlook { Outlook }
import ./proc { Cpus }

// These jobs have `work` to do within `until_due`, and it takes `needs` on those processors.
pub data Shortfall {
  names: List<Text>,
  work: Duration,
  processors: F64,
  needs: Duration,
  until_due: Duration,
}

data Load {
  name: Text,
  work: Duration,
  demand: F64,
  is_blocked: Bool,
  until_due: Duration,
  allowed: Cpus,
}

// A job that's overdue has its own warning, and its work could be left until last.
fn load_of(job: Outlook) -> Load? {
  forecast = try job.forecast
  if not forecast.is_settled or job.until_due < 0s { return none }
  Load {
    name: job.name,
    work: forecast.work,
    demand: job.pace.demand,
    is_blocked: job.pace.bottleneck is :elsewhere,
    until_due: job.until_due,
    allowed: job.place.allowed,
  }
}

fn shortfall(loads: [Load], processors: F64, until_due: Duration) -> Shortfall? {
  claim if result is some(found) { found.needs > until_due }

  var work = 0s
  for load in loads { work += load.work }
  needs = meter.time_for(work.float_seconds(), processors)
  if needs <= until_due { return none }
  Shortfall { names: loads.map(load => load.name), work, processors, needs, until_due }
}

// Returns the first deadline that the jobs confined to these processors can't all meet.
fn first_shortfall(by_deadline: [Load], cpus: Cpus, processors: F64) -> Shortfall? {
  confined = by_deadline.filter(load => cpus.has_all(load.allowed))
  for at, load in confined {
    if confined.get(at + 1)?.until_due == load.until_due { continue }
    if shortfall(confined[..at + 1], processors, load.until_due) is some(found) { return found }
  }

  none
}

pub fn shortfalls(outlooks: [Outlook], available: Capacity) -> List<Shortfall> {
  loads = outlooks.filter_map(load_of).sorted_by(load => load.until_due)
  var found = List<Shortfall>(), places = List<Cpus>(), everywhere = Cpus()
  for load in loads {
    places.push_unique(load.allowed)
    everywhere.add_all(load.allowed)
  }

  places.push_unique(everywhere)
  for cpus in places {
    together = first_shortfall(loads, cpus, available.of(cpus)) else continue
    if not found.any(other => other.names == together.names) { found.push(together) }
  }

  // A job can't use more processors than it has work for at once. If that's because it's waiting on
  // something else, processors aren't what it's short of.
  for load in loads {
    if load.is_blocked or found.any(other => other.names == [load.name]) { continue }
    if shortfall([load], load.demand, load.until_due) is some(alone) { found.push(alone) }
  }

  found
}
