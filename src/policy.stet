// Decides which jobs to slow in a round. It only looks at their outlooks, so its rules are proved.
part proofs/policy

import ./capacity { Capacity }
import ./meter
import ./outlook { Outlook }
import ./proc { Nice }
import ./rivals

pub type Span = Duration where it >= 0s, "can't be negative"

// Jobs should finish `margin` before their deadlines. A `pause` of 0s means that none is paused,
// and with no `floor`, no priority is lowered. A night that `looks_ahead` counts on jobs to end.
pub data Rules { margin: Span, pause: Span, floor: Nice? = none, looks_ahead: Bool = false }

pub type Action = pause | lower(to: Nice)

// `helps` is the position of the job that has fallen behind.
pub data Order { action: Action, helps: Size }

// Less than this much of a processor isn't worth slowing a job for.
const least_share = 0.1

// Three more levels of niceness at most halve a thread's weight, and so its share of a processor.
const nice_step = 3

// The latest round has to agree with the recent ones, so help ends as soon as a job blocks.
pub fn needs_help(job: Outlook, rules: Rules) -> Bool {
  forecast = job.forecast else return false
  forecast.needs > job.until_due - rules.margin
    and job.pace.bottleneck is :contention
    and job.latest_bottleneck is :contention
}

// The time that a job has to spare. It's negative for one that's behind.
fn slack(job: Outlook, rules: Rules) -> Duration? {
  job.until_due - rules.margin - (try job.forecast).needs_at_worst
}

// The lowest priority at which a job's later workers won't be past the floor. None can be past 19.
fn lowest_allowed(job: Outlook, floor: Nice) -> Int {
  claim result <= floor
  claim every nice: Nice { (nice <= result) == (job.workers_at(nice) <= floor) }

  if floor == 19 { floor } else { floor - job.added_nice }
}

// A lowered priority may be for good, so it's only for a job that pauses haven't brought back on
// time, and the giver has to be able to do all its remaining work at half the speed, with no gain,
// even if Linux then gives it another rival.
fn lower_priority(giver: Outlook, behind: Outlook, rules: Rules) -> Nice? {
  floor = try rules.floor
  forecast = try giver.forecast
  needs = max(forecast.needs_at_worst, giver.without_gain?.needs_at_worst else 0s)
  is_wanted =
    behind.rounds_behind >= meter.recent_rounds and giver.place.groups.has_any(behind.place.groups)
  lowest = lowest_allowed(giver, floor)
  can_lower = forecast.is_settled and giver.can_lower and giver.nice < lowest
  if not (is_wanted and can_lower) { return none }
  nice: Nice = min(giver.nice + nice_step, lowest)
  spare = giver.until_due - rules.margin - needs - needs
  if rivals.delay_if_moved(giver, nice) <= spare { nice } else { none }
}

fn action_for(giver: Outlook, behind: Outlook, rules: Rules) -> Action? {
  claim (result is not none)
    == (could_be_paused(giver, rules) or could_be_lowered(giver, behind, rules))

  if lower_priority(giver, behind, rules) is some(nice) { return :lower(nice) }
  spare = try slack(giver, rules)
  if giver.can_pause and 0s < rules.pause <= spare { :pause } else { none }
}

// The rules that every order keeps, in the spec's words.
spec fn is_fair(order: Order, giver: Outlook, jobs: [Outlook], rules: Rules) -> Bool {
  giver.forecast is some(own)
    and own.needs <= giver.until_due
    and still_on_time(order.action, own.needs_at_worst, giver, rules)
    and (order.action is :pause or is_affordable_with_no_gain(order.action, giver, rules))
    and keeps_limits(order.action, giver, rules)
    and order.helps < jobs.size
    and is_starved(jobs[order.helps], rules)
    and is_in_the_way(giver, jobs[order.helps])
}

spec fn are_fair(orders: [Order?], jobs: [Outlook], rules: Rules) -> Bool {
  every at, given in orders {
    if given is some(order) { at < jobs.size and is_fair(order, jobs[at], jobs, rules) }
  }
}

spec fn still_on_time(action: Action, needs: Duration, giver: Outlook, rules: Rules) -> Bool {
  match action {
    :pause =>
      needs.micros() + rules.pause.micros() + rules.margin.micros() <= giver.until_due.micros()
    :lower(nice) => 2 * needs.micros()
        + rivals.delay_if_moved(giver, nice).micros()
        + rules.margin.micros()
      <= giver.until_due.micros()
  }
}

spec fn is_affordable_with_no_gain(action: Action, giver: Outlook, rules: Rules) -> Bool {
  giver.at_this_share() is some(plain) and still_on_time(action, plain.needs_at_worst, giver, rules)
}

spec fn keeps_limits(action: Action, giver: Outlook, rules: Rules) -> Bool {
  match action {
    :pause => rules.pause > 0s and giver.can_pause
    :lower(nice) => rules.floor is some(floor)
      and nice <= floor
      and min(nice + giver.added_nice, 19) <= floor
      and 1 <= nice - giver.nice <= 3
  }
}

spec fn is_starved(job: Outlook, rules: Rules) -> Bool {
  job.forecast is some(forecast)
    and forecast.needs.micros() + rules.margin.micros() > job.until_due.micros()
    and job.pace.bottleneck is :contention
    and job.latest_bottleneck is :contention
}

spec fn is_in_the_way(rival: Outlook, job: Outlook) -> Bool {
  opaque
  any cpu in rival.place.current { job.place.allowed.has(cpu) }
}

spec fn could_help(giver: Outlook, behind: Outlook, rules: Rules) -> Bool {
  is_starved(behind, rules)
    and is_in_the_way(giver, behind)
    and giver.pace.demand >= 0.1
    and (could_be_paused(giver, rules) or could_be_lowered(giver, behind, rules))
}

spec fn could_be_paused(giver: Outlook, rules: Rules) -> Bool {
  giver.forecast is some(own)
    and giver.can_pause
    and rules.pause > 0s
    and still_on_time(:pause, own.needs_at_worst, giver, rules)
}

spec fn could_be_lowered(giver: Outlook, behind: Outlook, rules: Rules) -> Bool {
  own = giver.forecast else return false
  floor = rules.floor else return false
  lowest = lowest_allowed(giver, floor)
  if giver.nice >= lowest { return false }
  step: Action = :lower(min(giver.nice + 3, lowest))
  own.is_settled
    and giver.can_lower
    and behind.rounds_behind >= 5
    and giver.place.groups.has_any(behind.place.groups)
    and still_on_time(step, own.needs_at_worst, giver, rules)
    and is_affordable_with_no_gain(step, giver, rules)
}

// What the jobs that aren't slowed want of this job's processors, in thousandths of one.
spec fn demand_left(job: Outlook, jobs: [Outlook], orders: [Order?]) -> Int {
  range_list(0, jobs.size).sum(other => demand_of(other, job, jobs, orders))
}

spec fn demand_of(at: Int, job: Outlook, jobs: [Outlook], orders: [Order?]) -> Int {
  rival = jobs.get(at) else return 0
  is_slowed = 0 <= at < orders.size and orders[at] is not none
  if is_in_the_way(rival, job) and not is_slowed { thousandths(rival.pace.demand) } else { 0 }
}

// Either its processors are overloaded by less than a tenth of one, or all who could help it do.
spec fn is_helped(
  job: Outlook,
  jobs: [Outlook],
  orders: [Order?],
  rules: Rules,
  room: F64,
) -> Bool {
  demand_left(job, jobs, orders) < thousandths(room) + 100 or every at, giver in jobs {
    if could_help(giver, job, rules) { at < orders.size and orders[at] is not none }
  }
}

fn competes_with(rival: Outlook, job: Outlook) -> Bool {
  claim result == is_in_the_way(rival, job)

  rival.place.current.has_any(job.place.allowed)
}

// Demands are added up in thousandths of a processor, so that their order doesn't matter.
fn thousandths(processors: F64) -> Int { (processors * 1000.0).round().to_int_clamped(0, 1 << 32) }

// How much more of the processors is wanted than there is, where this job runs. Slowing any more
// jobs than that would leave processors idle.
fn overload(job: Outlook, jobs: [Outlook], orders: [Order?], room: F64) -> Int {
  claim result == demand_left(job, jobs, orders) - thousandths(room)

  var demand = 0
  for at, rival in jobs {
    if orders[at] is none and competes_with(rival, job) { demand += thousandths(rival.pace.demand) }
  }

  demand - thousandths(room)
}

fn positions_by(jobs: [Outlook], key: fn(Outlook) -> Duration) -> List<Size> {
  claim every at in result { at < jobs.size }
  claim every at in 0..jobs.size { result.has(at) }

  List.filled_by(jobs.size, at => Size(at)).sorted_by(at => key(jobs[at]))
}

// Returns what to do to each job, if anything. The earliest deadline is helped first, by the jobs
// that have the most time to spare.
pub fn plan(jobs: [Outlook], rules: Rules, available: Capacity) -> List<Order?> {
  claim result.size == jobs.size
  claim every at, given in result {
    if given is some(order) { is_fair(order, jobs[at], jobs, rules) }
  }

  // Every job that's behind for want of processors is helped.
  claim every job in jobs {
    is_helped(job, jobs, result, rules, available.of(job.place.allowed))
  }

  var orders = List<Order?>.filled(jobs.size, none)
  givers = positions_by(jobs, job => -(slack(job, rules) else 0s))
  by_deadline = positions_by(jobs, job => job.until_due)
  for turn, helps in by_deadline {
    invariant every at in by_deadline[..turn] {
      is_helped(jobs[at], jobs, orders, rules, available.of(jobs[at].place.allowed))
    }

    if not needs_help(jobs[helps], rules) { continue }
    spec earlier = orders
    help(helps, givers, jobs, rules, available.of(jobs[helps].place.allowed), edit orders)
    prove every at in by_deadline[..turn] {
      is_helped(jobs[at], jobs, orders, rules, available.of(jobs[at].place.allowed))
    } by {
      help_is_kept(jobs[at], jobs, earlier, orders, rules, available.of(jobs[at].place.allowed))
    }
  }

  orders
}

// Adds orders for the `givers`, in turn, until the job at `helps` has `room` on its processors.
fn help(
  helps: Size,
  givers: [Size],
  jobs: [Outlook],
  rules: Rules,
  room: F64,
  edit orders: List<Order?>,
) {
  proved require helps < jobs.size and is_starved(jobs[helps], rules)
  proved require orders.size == jobs.size and are_fair(orders, jobs, rules)
  proved require every at in 0..jobs.size { givers.has(at) }
  claim keeps_orders(old orders, orders) and are_fair(orders, jobs, rules)
  claim is_helped(jobs[helps], jobs, orders, rules, room)

  behind = jobs[helps]
  var excess = overload(behind, jobs, orders, room)
  for turn, at in givers {
    invariant keeps_orders(old orders, orders) and are_fair(orders, jobs, rules)
    invariant excess == demand_left(behind, jobs, orders) - thousandths(room)
    invariant every asked in givers[..turn] {
      asked < jobs.size
        and (orders[asked] is not none or not could_help(jobs[asked], behind, rules))
    }

    if excess < thousandths(least_share) { break }
    giver = jobs[at]
    if orders[at] is not none or giver.pace.demand < least_share { continue }
    if not competes_with(giver, behind) { continue }
    order = Order { action: action_for(giver, behind, rules) else continue, helps }
    proof order_frees_demand(behind, jobs, orders, at, order)
    orders[at] = order
    excess -= thousandths(giver.pace.demand)
  }
}
