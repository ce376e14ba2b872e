// Carries out a round's plan. It only returns what happened, and prints nothing, so that a full
// pipe can't delay a pause or make it longer.
import tasks
import ./events { Event }
import ./locks { Party }
import ./outlook { Outlook }
import ./pauses
import ./policy { Action, Order, Rules }
import ./priorities
import ./proc { Nice }
import ./processes { ProcessId, Table }
import ./survey { Survey }
import ./tracker { Tracker }

// `paused` is how much of the round went on a pause.
pub data Slowed { paused: Duration = 0s, events: List<Event> = [] }

spec fn is_ordered(action: Action, at: Int, orders: [Order?]) -> Bool {
  0 <= at < orders.size and orders[at] is some(order) and order.action == action
}

// These are all the processes of the jobs that are to be paused, and no others.
spec fn are_to_pause(targets: [ProcessId], orders: [Order?], jobs: [Tracker]) -> Bool {
  every target in targets {
    any at, job in jobs {
      is_ordered(:pause, at, orders) and job.snapshot.processes.has(target)
    }
  }
    and every at, job in jobs {
      if is_ordered(:pause, at, orders) {
        every process in job.snapshot.processes { targets.has(process) }
      }
    }
}

spec fn were_lowered(orders: [Order?], jobs: [Tracker]) -> Bool {
  every at, job in jobs {
    if at < orders.size and orders[at]?.action is some(:lower(nice)) {
      priorities.lower(job.snapshot.threads, nice, _) called
    }
  }
}

spec fn is_found_fresh() -> Bool {
  last Survey.is_stale returned false
    and after lower_job returned _ { Survey.is_stale returned false }
}

// The `outlooks` are those of the survey's trackers.
pub fn slow_jobs(survey: Survey, outlooks: [Outlook], rules: Rules) -> Slowed {
  // No job is ever given a priority past the floor.
  claim before priorities.lower(_, nice, floor) { rules.floor == floor and nice <= floor }

  // What's paused or lowered is just what the plan chose.
  claim before policy.plan(jobs, given, available) {
    identical(jobs, outlooks) and given == rules and identical(available, survey.capacity)
  }

  claim before pauses.pause(targets, length) {
    last policy.plan returned orders
      and are_to_pause(targets, orders, survey.trackers)
      and length == rules.pause
  }

  claim before priorities.lower(threads, nice, _) {
    last policy.plan returned orders and any at, job in survey.trackers {
      is_ordered(:lower(nice), at, orders) and identical(threads, job.snapshot.threads)
    }
  }

  // Unless the controller was held up, no order is left out.
  claim if succeeds and not Survey.is_stale returned true {
    last policy.plan returned orders and were_lowered(orders, survey.trackers)
  }

  claim if succeeds and not Survey.is_stale returned true {
    last pause_targets returned chosen and (chosen.is_empty() or pauses.pause called)
  }

  // The look's age is checked before each of those, with no print or renice in between.
  claim before pauses.pause(_, _) { is_found_fresh() }
  claim before priorities.lower(_, _, _) { is_found_fresh() }
  claim never uses Stdout

  orders = policy.plan(outlooks, rules, survey.capacity)
  targets = pause_targets(orders, survey.trackers)
  prove every at in 0..orders.size {
    if is_ordered(:pause, at, orders) { rules.pause > 0s }
  }

  prove if not targets.is_empty() { targets.has(targets[0]) and rules.pause > 0s }
  var lowerings = List<Event>()
  for at, given in orders {
    if given is some(order) and order.action is :lower(nice) {
      if survey.is_stale() { break }
      lowerings.push(lower_job(survey.trackers[at], at, order.helps, nice, rules))
    }
  }

  if survey.is_stale() { return Slowed { events: lowerings + [:held_up] } }
  pause = pause_jobs(targets, orders, survey.trackers, survey.all, rules.pause)
  Slowed { ..pause, events: pause.events + lowerings }
}

fn lower_job(job: Tracker, at: Size, helps: Size, nice: Nice, rules: Rules) -> Event {
  floor = rules.floor else panic("no job is lowered without a floor")
  priorities.lower(job.snapshot.threads, nice, floor) catch priorities.NotLowered(e) {
    return :not_lowered(at, e.why)
  }

  :lowered(at, helps, nice)
}

fn pause_targets(orders: [Order?], jobs: [Tracker]) -> List<ProcessId> {
  claim are_to_pause(result, orders, jobs)

  var targets = List<ProcessId>()
  for at, order in orders {
    if order?.action is some(:pause) { targets.extend(jobs[at].snapshot.processes) }
  }

  targets
}

// A lock that's found to be shared ends the pause at once.
fn pause_jobs(
  targets: [ProcessId],
  orders: [Order?],
  jobs: [Tracker],
  all: Table,
  length: Duration,
) -> Slowed {
  if targets.is_empty() { return Slowed {} }
  parties = List.filled_by(jobs.size, at => Party {
    name: jobs[at].job.name,
    processes: jobs[at].snapshot.processes,
    is_paused: orders[at]?.action is some(:pause),
  })

  (pause, shared) = tasks.all(
    () => {
      tried = try_pause(targets, orders, jobs, length)
      tasks.cancel_siblings()
      tried
    },
    () => {
      found = locks.until_shared(parties, all)
      tasks.cancel_siblings()
      found
    },
  )
  Slowed { ..pause, events: shared.map(lock => Event.lock_found(lock)) + pause.events }
}

fn try_pause(targets: [ProcessId], orders: [Order?], jobs: [Tracker], length: Duration) -> Slowed {
  outcome = pauses.pause(targets, length) catch e {
    return Slowed { events: if tasks.is_canceled() { [] } else { [:no_waker(e.why)] } }
  }

  var events = List<Event>()
  for at, given in orders {
    if given is some(order) and order.action is :pause {
      events.append(events_of(outcome, jobs[at].snapshot.processes, at, order.helps))
    }
  }

  Slowed { paused: outcome.lasted, events }
}

// Returns what a pause did to the job at `at`, whose processes are its `own`.
fn events_of(outcome: pauses.Outcome, own: [ProcessId], at: Size, helps: Size) -> List<Event> {
  var events = List<Event>()
  if outcome.not_resumed.first_where(((process, _)) => own.has(process)) is some((process, why)) {
    events.push(:not_resumed(at, process.pid, why))
  }

  if outcome.not_stopped.first_where(((process, _)) => own.has(process)) is some((_, why)) {
    events.push(:not_paused(at, why))
  } else {
    events.push(:paused(at, helps, outcome.time_stopped(own)))
  }

  events
}
