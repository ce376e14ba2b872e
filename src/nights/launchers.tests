// A job isn't paused if the exit of whatever started it could then kill it.
import tasks
import unix { Process }
import ../fake_machine { Batch, Crew, Hardware, Machine }
import ../fake_proc { FakeTask, put }
import ../fake_sessions { Launch }
import ../night { Options, batch, is_paused, niceness, run_night }
import ./setups { nightly_script, three_districts, with_south_under_script }

with night

test "a job is paused just if that can't cost it its life, however it was started" (
  launch: Launch,
) {
  set_time_limit(120s)
  var machine = Machine(
    [
      batch("north", 20s, 35s),
      Batch { name: "south", work: 20s, due_in: 1h, crew: Crew { size: 1 } },
    ],
    Hardware {},
  )

  edit south = machine.jobs[1]
  (launchers, first, worker) = launch.processes(south.task.pid, south.workers[0].pid)
  south.task = first
  south.workers[0] = worker
  for launcher in launchers { put(launcher) }

  is_at_risk = [first, worker].any(task => task.group == task.foreground)
    or fake_sessions.is_hung_up_if_stopped([first, worker], launchers)
  log = run_night(machine).log
  expect Process.sent_signals.is_empty() == is_at_risk
  expect log.count("won't be paused") == if is_at_risk { 1 } else { 0 }
}

test "a job that can't be paused safely is warned of at once and only once, unless pauses are off" {
  batches = three_districts().map(batch => Batch { ..batch, work: 4m, due_in: 1h })
  pause = each(0s, 1s)
  log = run_night(with_south_under_script(batches), Options { pause }).log
  expect log.count("warning")
    == log.count(
      "09:00:00 warning: south won't be paused while it's in a terminal's foreground. "
        + "To let it be paused, start it with setsid or as a service\n"
    )
    == if pause == 0s { 0 } else { 1 }
}

test "another job is paused in place of one that can't be paused safely" {
  batches = three_districts().map(batch => Batch { ..batch, work: 90s })
  outcome = run_night(with_south_under_script(batches, Hardware { processors: 2 }))
  expect outcome.is_all_on_time and outcome.log.contains("pausing east at times, to help north")
  expect Process.sent_signals.all(signal => signal.pid == 102)
}

test "a job that can't be paused safely is still helped" {
  outcome = run_night(with_south_under_script([batch("north", 30s, 1h), batch("south", 30s, 52s)]))
  expect outcome.is_all_on_time and outcome.log.contains("pausing north at times, to help south")
}

test "a job under a script is still lowered, and is paused once its script has ended" {
  var machine = with_south_under_script([batch("north", 100s, 110s), batch("south", 100s, 1h)])
  machine.jobs[1].task.foreground = 10
  _ = tasks.all(
    () => run_night(machine, Options { floor: 3 }),
    () => {
      _ = tasks.sleep(61s)
      expect Process.sent_signals.is_empty() and niceness(101) == 3
      put(FakeTask { ..nightly_script, state: "Z" })
      _ = tasks.sleep(5s)
      expect is_paused(101)
    },
  )
}
