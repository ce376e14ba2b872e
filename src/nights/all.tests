// These tests run whole nights on a simulated machine.
import exec { Script }
import sim
import system { FsError }
import tasks
import unix { ProcessControl, Stderr }
import ../fake_machine { Batch, Machine }
import ../fake_proc { FakeTask, put }
import ../holdups { Holdups, Outage }
import ../night { Options, Outcome, batch, by_the_second, is_paused, run_night, seconds_at }
import ./setups { Rounds, nightly_script, three_districts, with_south_under_script }

with night

test "a job is brought in on time, whenever and however the log fails" (
  outages: [(Rounds, Rounds, FsError); 2],
  does_stderr_fail: Bool,
) {
  set_time_limit(120s)
  Stderr.fails = does_stderr_fail
  Holdups.outages = outages.map(((from, length, reason)) => {
    Outage { from: Clock.monotonic() + 5s * from, length: 5s * length, reason }
  })

  outcome = run_night(Machine(three_districts()), Options { floor: each(none, 3) })
  expect outcome.is_all_on_time and outcome.jobs.all(job => not is_paused(job.task.pid))
  has_lost_lines = Holdups.print_failure.calls.any(call => call.result is some(some(_)))
  expect Stderr.write.calls.size == if has_lost_lines { 1 } else { 0 }
}

test "each warning that holds is given in the first round in which the log can be written" (
  rounds: Rounds,
) {
  set_time_limit(120s)
  Holdups.outages = [Outage { from: Clock.monotonic(), length: 5s * rounds + 1s }]
  ProcessControl.signal_exact.answer_next(:failed(:denied))
  machine = with_south_under_script([
    batch("north", 100s, 3m),
    batch("south", 100s, 1h),
    batch("east", 100s, 1h),
    batch("west", 1s, 1s),
  ])
  log = run_night(machine).log
  for (warning, found_in) in [
    ("south won't be paused", 0),
    ("west finished", 1),
    ("east can't be paused", 5),
    ("north is forecast to be", 5),
  ] {
    line = log.lines().first_where(each => each.contains(warning)) else panic("no {warning}")
    seconds = 5 * max(rounds + 1, found_in)
    expect log.count(warning) == 1 and line < "09:0{seconds / 60}:{(seconds % 60 + 5).zero_pad(2)}"
  }

  expect not log.contains("watching")
}

test "a warning that was lost isn't given later if it no longer holds" {
  Holdups.outages = [Outage { from: Clock.monotonic(), length: 12s }]
  var machine = with_south_under_script(three_districts())
  machine.jobs[1].task.foreground = 10
  (outcome, _) = tasks.all(
    () => run_night(machine),
    () => {
      _ = tasks.sleep(7s)
      put(FakeTask { ..nightly_script, state: "Z" })
    },
  )
  expect outcome.log.contains("pausing south") and not outcome.log.contains("won't be paused")
}

const alerting = Options { ..by_the_second, report_every: 1h, has_alert: true, is_in_step: false }

// The argument of each run so far.
fn paged() -> List<Text> {
  runs = Exec.calls.filter(words => words[0] == "./page")
  expect runs.all(words => words.size == 2)
  runs.map(words => words[1])
}

const alert_failed = " warning: the alert failed: "

fn Outcome.warnings(self) -> List<Text> {
  @log.lines()
    .filter(line => line.contains(" warning: ") and not line.contains(alert_failed))
    .map(line => copy line)
}

fn Outcome.alert_failures(self) -> List<Text> {
  @log.lines().filter_map(line => line.cut_text(alert_failed).1)
}

fn late_north() -> List<Batch> { [batch("north", 20s, 12s)] }

fn expect_four_warnings(lines: [Text]) {
  expect lines.size == 4
  for at, words in ["can't fit", "is forecast to be", "was due", "north finished"] {
    expect lines[at].contains(words)
  }
}

test "nothing is passed on if there's no warning, whatever the jobs are called" {
  outcome = run_night(
    Machine([batch(each("north", "warning: north"), 5s, 60s), batch("south", 5s, 60s)]),
    alerting,
  )
  expect outcome.is_all_on_time and not outcome.has_failed_alerts and paged() == []
}

test "each warning is passed on as it's given, without waiting for an earlier run" {
  Exec.register("./page", Script { steps: [:sleep(each(0s, 29s))] })
  (outcome, _) = tasks.all(
    () => run_night(Machine(late_north()), alerting),
    () => {
      _ = tasks.sleep(6s)
      expect paged().size == 2
    },
  )
  expect_four_warnings(paged())
  expect paged() == outcome.warnings() and not outcome.has_failed_alerts
}

test "so is each repeat, and no other line" {
  outcome = run_night(Machine(late_north() + [batch("south", 5s)]), Options {
    ..alerting,
    report_every: 3s,
  })

  expect paged() == outcome.warnings() and paged().count(line => line.contains("was due")) > 1
  expect outcome.log.contains("forecasts") and outcome.log.contains("pausing south")
}

test "the warning that a process couldn't be resumed is passed on" {
  ProcessControl.signal_exact.answer_next(:done)
  ProcessControl.signal_exact.answer_next(:failed(:denied))
  outcome = run_night(Machine(late_north() + [batch("south", 5s)]), alerting)
  expect paged() == outcome.warnings() and outcome.log.contains("couldn't be resumed")
}

test "each run that fails is logged, and the later warnings are still passed on" {
  (script, why) = each(
    (Script { code: 3, steps: [:stdout("hello"), :stderr("hello")] }, "exited with code 3"),
    (Script { runnable: false }, "can't be executed"),
    (Script { steps: [:sleep(31s)], ignores_signals: true }, "took over 30s, and was ended"),
  )
  Exec.register("./page", script)
  outcome = run_night(Machine(late_north()), alerting)
  expect_four_warnings(paged())
  expect paged() == outcome.warnings() and outcome.has_failed_alerts
  expect outcome.alert_failures() == List.filled(4, "./page {why}")
}

test "runs that hang delay no help, and a failure is logged by the next round" {
  Exec.register("./page", Script { steps: [:sleep(1h)] })
  outcome = run_night(Machine(three_districts()), alerting)
  expect outcome.is_all_on_time and not outcome.log.contains("held up")
  failure = outcome.log.lines().first_where(line => line.contains(alert_failed)) else panic("none")
  expect paged()[0].starts_with("09:00:10") and "09:00:40" < failure < "09:00:42"
}

test "each warning is passed on once, though the log takes none of them" {
  Holdups.outages = [Outage { from: Clock.monotonic(), length: 1h }]
  outcome = run_night(Machine(late_north()), alerting)
  expect_four_warnings(paged())
  expect outcome.log == "" and not outcome.has_failed_alerts
}

test "the same lines are passed on, and each failure is told, whenever the log fails" (
  outages: [(Rounds, Rounds, FsError); 2],
  does_fail: Bool,
) {
  set_time_limit(120s)
  sim.set_max_delay(0ms)  // The lines' times are checked to the second.
  Exec.register("./page", Script { code: if does_fail { 3 } else { 0 } })
  start = Clock.monotonic()
  Holdups.outages = outages.map(((from, length, reason)) => {
    Outage { from: start + 1s * from, length: 1s * length, reason }
  })

  // West ends late, and north is overdue from 12 s until it ends, after the last outage.
  outcome = run_night(Machine([batch("north", 55s, 11.5s), batch("west", 1s, 1s)]), Options {
    ..alerting,
    report_every: 7s,
  })

  overdue = paged().filter(line => line.contains("north was due"))
  expect overdue.map(line => seconds_at(line[..8]))
    == [12, 19, 26, 33, 40, 47, 54].map(at => some(at))
  expect paged().count(line => line.contains("west finished")) == 1
  expect outcome.alert_failures().size == if does_fail { paged().size } else { 0 }
  for line in paged() {
    second = seconds_at(line[..8]) else panic("it has no time")
    is_lost = outages.any(((from, length, _)) => from <= second < from + length)
    expect outcome.warnings().has(line) == not is_lost
  }
}
