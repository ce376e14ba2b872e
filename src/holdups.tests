// Holds the controller up in the middle of a call, as a full pipe or a suspension would, or fails
// its prints.
import system { FsError }
import tasks

pub type Call = reading | printing

pub port Holdups {
  next_delay(call: Call) -> Duration
  print_failure() -> FsError?
}

// It comes in the first such call after `at`, once `calls_left` more have gone by.
pub data Holdup { call: Call, at: MonotonicTime, length: Duration, calls_left: Int = 0 }

// A time in which the log can't be written.
pub data Outage { from: MonotonicTime, length: Duration, reason: FsError = :full }

pub shared type FakeHoldups { pub planned: Holdup? = none, pub outages: List<Outage> = [] }

pub FakeHoldups is Holdups {
  fn next_delay(edit self, call: Call) -> Duration {
    edit holdup = @planned else return 0s
    if call != holdup.call or Clock.monotonic() < holdup.at { return 0s }
    holdup.calls_left -= 1
    if holdup.calls_left == -1 { holdup.length } else { 0s }
  }

  fn print_failure(self) -> FsError? {
    now = Clock.monotonic()
    @outages.first_where(outage => outage.from <= now < outage.from + outage.length)?.reason
  }
}

fn hold_up(call: Call) {
  delay = Holdups.next_delay(call)
  if delay > 0s { _ = tasks.sleep(delay) }
}

pub data SlowReads {}

pub SlowReads is Fs {
  forward begin, write, list, list_with_stat, stat_path, prefetch
  forward mkdir, mkdir_above, rename, remove

  fn read(self, at: system.At, max_bytes: Int) -> Fs.read {
    hold_up(:reading)
    Fs.read(at, max_bytes)
  }
}

pub data SlowPrints {}

pub SlowPrints is Stdout {
  forward write, flush

  fn write_unbuffered(self, data: [u8], more_ms: Int) -> Stdout.write_unbuffered {
    hold_up(:printing)
    if Holdups.print_failure() is some(reason) { return :failed(reason) }
    Stdout.write_unbuffered(data, more_ms)
  }
}
