// What the nights of several subjects have in common. src/night.fakes runs a night.
import tasks
import ../fake_machine { Batch, Hardware, Machine }
import ../fake_proc { FakeTask, put }
import ../night { batch, is_paused }

pub type Few = Int where 1 <= it <= 4
pub type Steps = Int where 1 <= it <= 6
pub type TensOfSeconds = Int where 1 <= it <= 8
pub type Autogroup = Int where 0 <= it <= 2
pub type Rounds = Int where 0 <= it <= 24

// Left alone, north would take three minutes.
pub fn three_districts() -> List<Batch> {
  [batch("north", 60s, 2m), batch("south", 60s, 10m), batch("east", 60s, 5m)]
}

// It can't be on time, so it needs help all night.
pub fn hopeless_north() -> Batch { batch("north", 100s, 1m) }

// Watches a process for that long, and returns the length of each pause that begins in that time.
pub fn pause_lengths(pid: Int, time: Duration) -> List<Duration> {
  end = Clock.monotonic() + time
  while is_paused(pid) { _ = tasks.sleep(10ms) }
  var lengths = List<Duration>()
  while Clock.monotonic() < end {
    since = Clock.monotonic()
    while is_paused(pid) { _ = tasks.sleep(10ms) }
    if Clock.monotonic() - since >= 10ms { lengths.push(Clock.monotonic() - since) }
    _ = tasks.sleep(10ms)
  }

  lengths
}

// South is started by a script, which is in its terminal's foreground.
pub const nightly_script = FakeTask { pid: 11, parent: 10, group: 11, session: 10, foreground: 11 }

pub fn with_south_under_script(batches: [Batch], hardware: Hardware = Hardware {}) -> Machine {
  put(FakeTask { ..nightly_script, pid: 10, parent: 1, group: 10 })
  put(nightly_script)
  var machine = Machine(batches, hardware)
  edit south = machine.jobs[1].task
  south = FakeTask {
    ..nightly_script,
    pid: south.pid,
    parent: nightly_script.pid,
    allowed: south.allowed,
  }

  machine
}
