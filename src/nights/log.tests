// A log that can't be written ends no help, and loses no warning that still holds.
import system { FsError }
import tasks
import unix { ProcessControl, Stderr }
import ../fake_machine { Machine }
import ../fake_proc { FakeTask, put }
import ../holdups { Holdups, Outage }
import ../night { Options, batch, is_paused, run_night }
import ./setups { Rounds, nightly_script, three_districts, with_south_under_script }

with night

test "a job is brought in on time, whenever and however the log fails" (
  outages: [(Rounds, Rounds, FsError); 2],
  does_stderr_fail: Bool,
) {
  set_time_limit(120s)
  Stderr.fails = does_stderr_fail
  Holdups.outages = outages.map(((from, length, reason)) => {
    Outage { from: Clock.monotonic() + 5s * from, length: 5s * length, reason }
  })

  outcome = run_night(Machine(three_districts()), Options { floor: each(none, 3) })
  expect outcome.is_all_on_time and outcome.jobs.all(job => not is_paused(job.task.pid))
  has_lost_lines = Holdups.print_failure.calls.any(call => call.result is some(some(_)))
  expect Stderr.write.calls.size == if has_lost_lines { 1 } else { 0 }
}

test "each warning that holds is given in the first round in which the log can be written" (
  rounds: Rounds,
) {
  set_time_limit(120s)
  Holdups.outages = [Outage { from: Clock.monotonic(), length: 5s * rounds + 1s }]
  ProcessControl.signal_exact.answer_next(:failed(:denied))
  machine = with_south_under_script([
    batch("north", 100s, 3m),
    batch("south", 100s, 1h),
    batch("east", 100s, 1h),
    batch("west", 1s, 1s),
  ])
  log = run_night(machine).log
  for (warning, found_in) in [
    ("south won't be paused", 0),
    ("west finished", 1),
    ("east can't be paused", 5),
    ("north is forecast to be", 5),
  ] {
    line = log.lines().first_where(each => each.contains(warning)) else panic("no {warning}")
    seconds = 5 * max(rounds + 1, found_in)
    expect log.count(warning) == 1 and line < "09:0{seconds / 60}:{(seconds % 60 + 5).zero_pad(2)}"
  }

  expect not log.contains("watching")
}

test "a warning that was lost isn't given later if it no longer holds" {
  Holdups.outages = [Outage { from: Clock.monotonic(), length: 12s }]
  var machine = with_south_under_script(three_districts())
  machine.jobs[1].task.foreground = 10
  (outcome, _) = tasks.all(
    () => run_night(machine),
    () => {
      _ = tasks.sleep(7s)
      put(FakeTask { ..nightly_script, state: "Z" })
    },
  )
  expect outcome.log.contains("pausing south") and not outcome.log.contains("won't be paused")
}
