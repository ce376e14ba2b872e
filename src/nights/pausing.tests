// How long a pause lasts, and which jobs and processes are left out of it.
import io
import tasks
import unix { Process }
import ../fake_machine { Batch, Machine }
import ../fake_proc { FakeTask, put }
import ../night { Options, batch, by_the_second, niceness, run_night }
import ./setups { hopeless_north, pause_lengths }

with night

test "a job is paused in every round, for as long as --pause says" {
  machine = Machine([hopeless_north(), batch("south", 100s, 3000s)])
  (_, lengths) = tasks.all(
    () => run_night(machine, Options { ..by_the_second, pause: 300ms }),
    () => {
      _ = tasks.sleep(4.9s)
      pause_lengths(101, 8s)
    },
  )
  expect lengths.size == 8 and lengths.all(length => 250ms < length < 350ms)
}

test "a job isn't paused while its progress file is away, and is again once that's back" {
  machine = Machine([hopeless_north(), batch("south", 100s, 3000s)])
  (outcome, _) = tasks.all(
    () => run_night(machine, Options { ..by_the_second, report_every: 10m }),
    () => {
      expect not pause_lengths(101, 7.9s).is_empty()
      io.rename("south", "south.moved")
      _ = tasks.sleep(2s)
      expect pause_lengths(101, 4s).is_empty()
      io.rename("south.moved", "south")
      expect not pause_lengths(101, 4s).is_empty()
    },
  )
  expect outcome.log.count("warning: south has no forecast") == 1
}

test "a job that's wrapping up isn't paused" {
  south = Batch { ..batch("south", 1s, 3000s), wrap_up: 30s }
  (outcome, lengths) = tasks.all(
    () => run_night(Machine([hopeless_north(), south]), by_the_second),
    () => {
      _ = tasks.sleep(3.9s)
      pause_lengths(101, 1m)
    },
  )
  expect lengths.is_empty()
  expect outcome.log.lines()
      .first_where(row => row.starts_with("  south"))
      ?.ends_with("wrapping up")
    == true
}

test "a process whose parent has ended is neither paused nor lowered with its job" {
  // Process 1 has adopted it, and it's still in south's process group.
  helper = FakeTask { pid: 300, parent: 1, state: "S" }
  put(helper)
  Process.live_pids.push(helper.pid)
  machine = Machine([hopeless_north(), batch("south", 100s, 3000s)])
  outcome = run_night(machine, Options { ..by_the_second, floor: 6 })
  expect outcome.log.contains("pausing south") and niceness(101) == 6
  expect Process.sent_signals.all(signal => signal.pid == 101) and niceness(helper.pid) == 0
}
