// Which jobs are helped, and which slow nobody.
import unix { Process, ProcessControl }
import ../fake_machine { Batch, Crew, Feed, Hardware, Machine }
import ../night { Options, Outcome, batch, by_the_second, is_paused, run_night }
import ./setups { Few, Steps, three_districts }

with night

test "jobs that are on time are only watched" {
  outcome = run_night(Machine([batch("north", 30s, 5m), batch("south", 30s, 9m)]))
  expect outcome.is_all_on_time and not outcome.log.contains("warning")
  expect Process.sent_signals.is_empty()
}

test "pauses bring in a job that would have been late" {
  outcome = run_night(Machine(three_districts()))
  expect outcome.is_all_on_time and outcome.log.count("pausing south at times, to help north") == 1
  expect Process.sent_signals.all(signal => signal.pid != 100)
  expect not is_paused(101) and not is_paused(102)
}

test "a job that's behind is late if pauses are off and there's no floor" {
  outcome = run_night(Machine(three_districts()), Options { pause: 0s })
  expect outcome.jobs[0].finished_after == 180.25s and Process.sent_signals.is_empty()
}

test "jobs that have time to spare give it together" {
  batches = [batch("north", 10s, 22s), batch("east", 20s, 90s), batch("south", 20s, 90s)]
  outcome = run_night(Machine(batches), by_the_second)
  expect outcome.log.contains("pausing east") and outcome.log.contains("pausing south")
  expect outcome.is_all_on_time
}

test "a job that can't be paused is tried only once" {
  ProcessControl.signal_exact.answer_next(:failed(:denied))
  outcome = run_night(Machine(three_districts()[..2].map(batch => Batch { ..batch, work: 70s })))
  expect outcome.log.count("warning: south can't be paused: access is denied") == 1
  expect Process.sent_signals.all(signal => signal.what is :cont)
}

test "a job is helped whether its workers are all busy or take turns" {
  crew = Crew { size: 4, turn: if each(false, true) { 1 } else { none } }
  outcome = run_night(Machine([
    Batch { name: "north", work: 30s, due_in: 52s, crew },
    batch("south", 30s, 1h),
  ]))
  expect outcome.is_all_on_time and outcome.log.contains("pausing south at times, to help north")
}

type CrewSize = Int where 1 <= it <= 12

test "a job that always wants a processor is brought in on time, whatever its workers" (
  size: CrewSize,
  are_threads: Bool,
  turn: Steps?,
) {
  set_time_limit(120s)

  // The longest turns last for more than a round.
  crew = Crew { size, are_threads, turn: turn.map(steps => steps * steps) }
  outcome = run_night(Machine([
    Batch { name: "north", work: 30s, due_in: 52s, crew },
    batch("south", 30s, 1h),
  ]))
  expect outcome.is_all_on_time and not outcome.log.contains("something")
}

test "a job that's crowded out of several processors is brought in on time" (
  processors: Few,
  rivals: Few,
  seconds_per_report: Few,
  are_threads: Bool,
) {
  set_time_limit(120s)
  crew = Crew { size: processors, are_threads }

  // With equal shares it would take a minute for each job on the machine.
  north = Batch {
    name: "north",
    work: 1m * processors,
    due_in: 50s * (rivals + 1),
    crew,
    records_per_report: seconds_per_report * 100,
  }

  others = List.filled_by(rivals, at => Batch { ..north, name: "job{at}", due_in: 1h })
  expect run_night(Machine(others + [north], Hardware { processors })).is_all_on_time
}

test "a late job that's waiting for a disk slows nobody" {
  outcome = run_night(Machine([
    Batch { name: "north", work: 5s, due_in: 40s, is_blocked: true },
    batch("south", 100s, 1h),
  ]))
  expect not outcome.is_all_on_time and Process.sent_signals.is_empty()
}

fn expect_to_wait_on_something_else(outcome: Outcome) {
  expect Process.sent_signals.is_empty() and Exec.calls.is_empty()
  expect outcome.log.contains("late, and is waiting on something other than processors")
  expect not outcome.log.contains("waiting for processors")
  expect outcome.log.lines()
    .any(row => row.starts_with("  north") and row.contains("something else"))
}

// The readings keep time with the rounds, so every round finds the workers in the same state.
test "a late job whose workers are waiting for readings slows nobody" {
  crew = Crew { size: 8, are_threads: each(false, true) }
  north = Batch { name: "north", work: 10s, due_in: 40s, crew, feed: Feed { period: 5 } }
  south = batch("south", 60s, 1h)
  outcome = run_night(Machine([north, south][..each(2, 1)]), Options { floor: 10 })
  expect_to_wait_on_something_else(outcome)
  expect not outcome.is_all_on_time

  // Its work would fit on the processor until the last round before its deadline.
  expect outcome.log.lines()
    .filter(line => line.contains("can't fit"))
    .all(line => line >= "09:00:35")
}

test "no job is slowed for one that's mostly asleep, whatever its workers" (
  size: CrewSize,
  are_threads: Bool,
  turn: Steps?,
  awake: Steps,
  longer_asleep: Steps,
) {
  set_time_limit(120s)
  crew = Crew { size, are_threads, turn }
  feed = Feed { period: 2 * awake + longer_asleep, awake }

  // It gets half of the processor while it's awake, so it takes a minute.
  north = Batch { name: "north", work: 30s * awake / feed.period, due_in: 40s, crew, feed }
  south = batch("south", 60s, 1h)
  expect_to_wait_on_something_else(run_night(Machine([north, south]), Options { floor: 10 }))
}

test "a late job that has a processor to itself slows nobody" {
  north = Batch { ..batch("north", 20s, 12s), confined_to: 1 }
  south = Batch { ..batch("south", 100s, 3000s), kept_off: 1 }
  machine = Machine([north, south], Hardware { processors: 2 })
  outcome = run_night(machine, Options { ..by_the_second, floor: 10, report_every: 10m })
  expect outcome.rows("north").map(row => row.waits_for) == ["nothing"]
  warning = outcome.log.lines().first_where(line => line.contains("north is forecast to be"))
  expect warning?.ends_with("and already has all the processor time that it can use") == true
  expect Process.sent_signals.is_empty() and Exec.calls.is_empty()
}
