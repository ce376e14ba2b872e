// With --alert, each warning is passed on once, or else the failure is logged.
import exec { Script }
import sim
import system { FsError }
import tasks
import unix { ProcessControl }
import ../fake_machine { Batch, Machine }
import ../holdups { Holdups, Outage }
import ../night { Options, Outcome, batch, by_the_second, run_night, seconds_at }
import ./setups { Rounds, three_districts }

with night

const alerting = Options { ..by_the_second, report_every: 1h, has_alert: true, is_in_step: false }

// The argument of each run so far.
fn paged() -> List<Text> {
  runs = Exec.calls.filter(words => words[0] == "./page")
  expect runs.all(words => words.size == 2)
  runs.map(words => words[1])
}

const alert_failed = " warning: the alert failed: "

fn Outcome.warnings(self) -> List<Text> {
  @log.lines()
    .filter(line => line.contains(" warning: ") and not line.contains(alert_failed))
    .map(line => copy line)
}

fn Outcome.alert_failures(self) -> List<Text> {
  @log.lines().filter_map(line => line.cut_text(alert_failed).1)
}

fn late_north() -> List<Batch> { [batch("north", 20s, 12s)] }

fn expect_four_warnings(lines: [Text]) {
  expect lines.size == 4
  for at, words in ["can't fit", "is forecast to be", "was due", "north finished"] {
    expect lines[at].contains(words)
  }
}

test "nothing is passed on if there's no warning, whatever the jobs are called" {
  outcome = run_night(
    Machine([batch(each("north", "warning: north"), 5s, 60s), batch("south", 5s, 60s)]),
    alerting,
  )
  expect outcome.is_all_on_time and not outcome.has_failed_alerts and paged() == []
}

test "each warning is passed on as it's given, without waiting for an earlier run" {
  Exec.register("./page", Script { steps: [:sleep(each(0s, 29s))] })
  (outcome, _) = tasks.all(
    () => run_night(Machine(late_north()), alerting),
    () => {
      _ = tasks.sleep(6s)
      expect paged().size == 2
    },
  )
  expect_four_warnings(paged())
  expect paged() == outcome.warnings() and not outcome.has_failed_alerts
}

test "each repeat of a warning is passed on, and no other line is" {
  outcome = run_night(Machine(late_north() + [batch("south", 5s)]), Options {
    ..alerting,
    report_every: 3s,
  })

  expect paged() == outcome.warnings() and paged().count(line => line.contains("was due")) > 1
  expect outcome.log.contains("forecasts") and outcome.log.contains("pausing south")
}

test "the warning that a process couldn't be resumed is passed on" {
  ProcessControl.signal_exact.answer_next(:done)
  ProcessControl.signal_exact.answer_next(:failed(:denied))
  outcome = run_night(Machine(late_north() + [batch("south", 5s)]), alerting)
  expect paged() == outcome.warnings() and outcome.log.contains("couldn't be resumed")
}

test "each run that fails is logged, and the later warnings are still passed on" {
  (script, why) = each(
    (Script { code: 3, steps: [:stdout("hello"), :stderr("hello")] }, "exited with code 3"),
    (Script { runnable: false }, "can't be executed"),
    (Script { steps: [:sleep(31s)], ignores_signals: true }, "took over 30s, and was ended"),
  )
  Exec.register("./page", script)
  outcome = run_night(Machine(late_north()), alerting)
  expect_four_warnings(paged())
  expect paged() == outcome.warnings() and outcome.has_failed_alerts
  expect outcome.alert_failures() == List.filled(4, "./page {why}")
}

test "runs that hang delay no help, and a failure is logged by the next round" {
  Exec.register("./page", Script { steps: [:sleep(1h)] })
  outcome = run_night(Machine(three_districts()), alerting)
  expect outcome.is_all_on_time and not outcome.log.contains("held up")
  failure = outcome.log.lines().first_where(line => line.contains(alert_failed)) else panic("none")
  expect paged()[0].starts_with("09:00:10") and "09:00:40" < failure < "09:00:42"
}

test "each warning is passed on once, though the log takes none of them" {
  Holdups.outages = [Outage { from: Clock.monotonic(), length: 1h }]
  outcome = run_night(Machine(late_north()), alerting)
  expect_four_warnings(paged())
  expect outcome.log == "" and not outcome.has_failed_alerts
}

test "the same lines are passed on, and each failure is told, whenever the log fails" (
  outages: [(Rounds, Rounds, FsError); 2],
  does_fail: Bool,
) {
  set_time_limit(120s)
  sim.set_max_delay(0ms)  // The lines' times are checked to the second.
  Exec.register("./page", Script { code: if does_fail { 3 } else { 0 } })
  start = Clock.monotonic()
  Holdups.outages = outages.map(((from, length, reason)) => {
    Outage { from: start + 1s * from, length: 1s * length, reason }
  })

  // West ends late, and north is overdue from 12 s until it ends, after the last outage.
  outcome = run_night(Machine([batch("north", 55s, 11.5s), batch("west", 1s, 1s)]), Options {
    ..alerting,
    report_every: 7s,
  })

  overdue = paged().filter(line => line.contains("north was due"))
  expect overdue.map(line => seconds_at(line[..8]))
    == [12, 19, 26, 33, 40, 47, 54].map(at => some(at))
  expect paged().count(line => line.contains("west finished")) == 1
  expect outcome.alert_failures().size == if does_fail { paged().size } else { 0 }
  for line in paged() {
    second = seconds_at(line[..8]) else panic("it has no time")
    is_lost = outages.any(((from, length, _)) => from <= second < from + length)
    expect outcome.warnings().has(line) == not is_lost
  }
}
