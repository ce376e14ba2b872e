// Decides which jobs to slow in a round. It only looks at their outlooks, so its rules are proved.
import ./capacity { Capacity }
import ./meter
import ./outlook { Outlook }
import ./proc { Nice }

pub type Span = Duration where it >= 0s, "can't be negative"

// Jobs should finish `margin` before their deadlines. A `pause` of 0s means that none is paused,
// and with no `floor`, no priority is lowered.
pub data Rules { margin: Span, pause: Span, floor: Nice? = none }

pub type Action = pause | lower(to: Nice)

// `helps` is the position of the job that has fallen behind.
pub data Order { action: Action, helps: Size }

// Less than this much of a processor isn't worth slowing a job for.
const least_share = 0.1

// Three more levels of niceness at most halve a thread's weight, and so its share.
const nice_step = 3

// The latest round has to agree with the recent ones, so help ends as soon as a job blocks.
pub fn needs_help(job: Outlook, rules: Rules) -> Bool {
  forecast = job.forecast else return false
  forecast.needs > job.until_due - rules.margin
    and job.pace.bottleneck is :contention
    and job.latest_bottleneck is :contention
}

// The time that a job has to spare. It's negative for one that's behind.
fn slack(job: Outlook, rules: Rules) -> Duration? {
  job.until_due - rules.margin - (try job.forecast).needs_at_worst
}

// A lowered priority may be for good, so it's only for a job that pauses haven't brought back on
// time, and the giver has to be able to do all its remaining work at half the speed.
fn lower_priority(giver: Outlook, behind: Outlook, rules: Rules) -> Nice? {
  floor = try rules.floor
  forecast = try giver.forecast
  is_wanted =
    behind.rounds_behind >= meter.recent_rounds and giver.place.groups.has_any(behind.place.groups)
  is_affordable = forecast.is_settled and forecast.needs_at_worst <= (try slack(giver, rules))
  if not (is_wanted and is_affordable and giver.can_lower and giver.nice < floor) { return none }
  min(giver.nice + nice_step, floor)
}

fn action_for(giver: Outlook, behind: Outlook, rules: Rules) -> Action? {
  if lower_priority(giver, behind, rules) is some(nice) { return :lower(nice) }
  spare = try slack(giver, rules)
  if giver.can_pause and 0s < rules.pause <= spare { :pause } else { none }
}

// The rules that every order keeps, in the spec's words.
spec fn is_fair(order: Order, giver: Outlook, jobs: [Outlook], rules: Rules) -> Bool {
  giver.forecast is some(own)
    and own.needs <= giver.until_due
    and still_on_time(order.action, own.needs, giver, rules)
    and keeps_floor(order.action, giver, rules)
    and order.helps < jobs.size
    and is_starved(jobs[order.helps], rules)
}

spec fn still_on_time(action: Action, needs: Duration, giver: Outlook, rules: Rules) -> Bool {
  match action {
    :pause =>
      needs.micros() + rules.pause.micros() + rules.margin.micros() <= giver.until_due.micros()
    :lower(_) => 2 * needs.micros() + rules.margin.micros() <= giver.until_due.micros()
  }
}

spec fn keeps_floor(action: Action, giver: Outlook, rules: Rules) -> Bool {
  match action {
    :pause => true
    :lower(nice) => rules.floor is some(floor) and nice <= floor and 1 <= nice - giver.nice <= 3
  }
}

spec fn is_starved(job: Outlook, rules: Rules) -> Bool {
  job.forecast is some(forecast)
    and forecast.needs.micros() + rules.margin.micros() > job.until_due.micros()
    and job.pace.bottleneck is :contention
    and job.latest_bottleneck is :contention
}

fn competes_with(rival: Outlook, job: Outlook) -> Bool {
  rival.place.current.has_any(job.place.allowed)
}

// How many more processors are wanted than there are, where this job runs. Slowing any more jobs
// than that would leave processors idle.
fn overload(job: Outlook, jobs: [Outlook], orders: [Order?], available: Capacity) -> F64 {
  var demand = 0.0
  for at, rival in jobs {
    if orders[at] is none and competes_with(rival, job) { demand += rival.pace.demand }
  }

  demand - available.of(job.place.allowed)
}

fn positions_by(jobs: [Outlook], key: fn(Outlook) -> Duration) -> List<Size> {
  List.filled_by(jobs.size, at => Size(at)).sorted_by(at => key(jobs[at]))
}

// Returns what to do to each job, if anything. The earliest deadline is helped first, by the jobs
// that have the most time to spare.
pub fn plan(jobs: [Outlook], rules: Rules, available: Capacity) -> List<Order?> {
  claim result.size == jobs.size
  claim every at, given in result {
    if given is some(order) { is_fair(order, jobs[at], jobs, rules) }
  }

  var orders = List<Order?>.filled(jobs.size, none)
  givers = positions_by(jobs, job => -(slack(job, rules) else 0s))
  for helps in positions_by(jobs, job => job.until_due) {
    behind = jobs[helps]
    if not needs_help(behind, rules) { continue }
    var excess = overload(behind, jobs, orders, available)
    for at in givers {
      if excess < least_share { break }
      giver = jobs[at]
      if orders[at] is not none or giver.pace.demand < least_share { continue }
      if not competes_with(giver, behind) { continue }
      orders[at] = Order { action: action_for(giver, behind, rules) else continue, helps }
      excess -= giver.pace.demand
    }
  }

  orders
}
