// Nobody is slowed on old forecasts when something holds the controller up.
import exec { Script }
import sim
import tasks
import unix { Process }
import ../fake_machine { Machine, step }
import ../holdups { Holdup, Holdups }
import ../night { Options, batch, is_paused, run_night }
import ./setups { three_districts }

with night

test "after a long wait to print, nobody is slowed until the jobs have been measured again" {
  // The forecasts are printed after 25 s, just before a pause.
  length = each(6s, 1m)
  Holdups.planned = Holdup { call: :printing, at: Clock.monotonic() + 24s, length }
  (outcome, _) = tasks.all(
    () => run_night(Machine(three_districts())),
    () => {
      _ = tasks.sleep(27s)
      sent = Process.sent_signals.size
      _ = tasks.sleep(length + 2s)
      expect 0 < sent == Process.sent_signals.size
      _ = tasks.sleep(5s)
      expect Process.sent_signals.size > sent
    },
  )
  expect outcome.log.count("the controller was held up") == 1
}

test "once renice has held the controller up, nobody else is slowed in that round" {
  Exec.register("renice", Script { steps: [:sleep(3s)] })
  north = batch("north", 100s, 1m)
  others = ["a", "b", "c"].map(name => batch(name, 40s, 9h))
  tight = batch("tight", 40s, 330s)
  (outcome, _) = tasks.all(
    () => run_night(Machine([north, tight] + others), Options { floor: 3 }),
    () => {
      while not Exec.calls.any(words => words[0] == "renice") { _ = tasks.sleep(step) }
      sent = Process.sent_signals.size
      _ = tasks.sleep(10s)
      expect Exec.calls.count(words => words[0] == "renice") == 2
      expect Process.sent_signals.size == sent
      _ = tasks.sleep(3s)
      expect is_paused(101)
    },
  )
  expect outcome.log.count("the controller was held up") == 1
}

test "a holdup at any point of a look doesn't make a job seem to be behind" {
  set_time_limit(120s)
  Holdups.planned = Holdup {
    call: :reading,
    at: Clock.monotonic() + each(0s, 29s),
    length: each(2s, 8s, 40s),
    calls_left: each(0..13),
  }

  north = batch("north", 60s, 133s)
  south = batch("south", 60s, 1h)
  outcome = run_night(Machine([north, south]), Options { floor: 9 })
  expect Process.sent_signals.is_empty() and Exec.calls.is_empty()
  expect outcome.is_all_on_time and not outcome.log.contains("late")
}

fn look_count() -> Int {
  Fs.read.calls.count(call => call.args.at is :path(path) and path.display() == "/proc/stat")
}

test "a job runs for the rest of the round, even if the controller was held up in its pause" {
  _ = tasks.all(
    () => run_night(Machine(three_districts())),
    () => {
      while not is_paused(101) { _ = tasks.sleep(10ms) }
      looks_begun = look_count()
      sim.block_core(6s)
      _ = tasks.sleep(10ms)
      sent = Process.sent_signals.size
      _ = tasks.sleep(1.2s)
      expect not is_paused(101) and Process.sent_signals.size == sent
      expect look_count() == looks_begun + 1  // That's the one that follows a pause.
    },
  )
}
