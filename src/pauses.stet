// Stops processes for a short time. A job that's left stopped would miss its deadline for certain,
// so each pause is backed by a waker: a second copy of this program, which resumes the processes if
// this one has been killed or suspended.
import exec
import system { FsError }
import tasks
import unix { ProcessControl }
import ./processes { ProcessId }

// How long after the end of a pause the waker steps in.
pub const grace = 1s

pub data NoWaker { why: Text }

// The processes that couldn't be stopped or resumed are listed with the reason.
pub data Outcome {
  lasted: Duration,
  not_stopped: List<(ProcessId, FsError)>,
  not_resumed: List<(ProcessId, FsError)>,
}

fn start_waker(targets: [ProcessId], after: Duration) -> exec.ChildId {
  claim if succeeds { exec.start_detached returned :started(_) }

  names = targets.map(target => target.text())
  command: Command = "/proc/self/exe wake {exec.any_argument("{after}")} {exec.any_argument(names)}"

  // In a session of its own, it isn't ended along with this program by the terminal.
  match exec.start_detached(command, exec.Start { group: :new_session }) {
    :started(waker) => waker
    :not_runnable => fail NoWaker { why: "it can't be run" }
    :failed(reason) => fail NoWaker { why: "{reason}" }
  }
}

// Returns the reason if it failed. A process that has ended needs no signal.
fn send(target: ProcessId, signal: unix.SignalKind) -> FsError? {
  claim ProcessControl.signal_exact(target.pid, target.start_time, signal) called
  claim ProcessControl.signal_exact.calls.size <= 1

  match ProcessControl.signal_exact(target.pid, target.start_time, signal) {
    :done | :failed(:missing) => none
    :failed(reason) => reason
  }
}

// Children are resumed before their parents, so that no parent sees a child that's stopped.
fn resume(targets: [ProcessId]) -> List<(ProcessId, FsError)> {
  claim every target in targets { send(target, :cont) called }
  claim before send(target, signal) { targets.has(target) and signal is :cont }

  var failures = List<(ProcessId, FsError)>()
  for target in reverse targets {
    if send(target, :cont) is some(reason) { failures.push((target, reason)) }
  }

  failures
}

// A waker exits with 0 only once it has waited for its whole time and resumed every process.
fn has_succeeded(waker: exec.ChildId) -> Bool {
  claim result == exec.wait_for_end returned :exited(0)

  tasks.uncanceled(5ms, () => exec.wait_for_end(waker)) is :exited(0)
}

// `targets` has each parent before its children. A cancel ends the pause at once.
pub fn pause(targets: [ProcessId], length: Duration) -> Outcome {
  // Nothing is stopped until the waker is running, and all that was stopped is resumed.
  claim before send(target, signal) {
    targets.has(target) and (signal is :cont or signal is :stop) and start_waker returned _
  }

  claim if succeeds {
    resume(targets) returned _ or has_succeeded returned true
  } else {
    send never called
  }

  claim before send(_, signal) {
    if signal is :stop { not resume called and not has_succeeded called }
  }

  // Each process is sent SIGSTOP, and the waker is told of them all.
  claim if succeeds {
    every target in targets { send(target, :stop) called }
  }

  claim before start_waker(told, after) { told == targets and after == length + grace }

  waker_due = Clock.monotonic() + length + grace
  waker = start_waker(targets, length + grace)
  start = Clock.monotonic()
  if start >= waker_due {
    // It may have come and gone already.
    _ = waker.into_owner()
    fail NoWaker { why: "the controller was held up" }
  }

  var not_stopped = List<(ProcessId, FsError)>()
  for target in targets {
    if send(target, :stop) is some(reason) { not_stopped.push((target, reason)) }
  }

  stopped_by = Clock.monotonic()
  _ = tasks.sleep(length)

  // If the waker has ended the pause, a process that's stopped now was stopped by someone else.
  is_over = stopped_by < waker_due <= Clock.monotonic() and has_succeeded(waker)
  failures = if is_over { [] } else { resume(targets) }
  not_resumed = failures.filter(((target, _)) => not not_stopped.any(f => f.0 == target))

  // The waker is killed as its owner is dropped, unless it may yet do better than this did.
  if not_resumed.is_empty() { _ = waker.into_owner() }
  Outcome { lasted: min(Clock.monotonic() - start, length + grace), not_stopped, not_resumed }
}

// This is all that the waker does, and a cancel ends its wait. It returns whether it succeeded.
pub fn wake(targets: [ProcessId], after: Duration) -> Bool {
  claim every target in targets { send(target, :cont) called }

  _ = tasks.sleep(after)
  resume(targets).is_empty()
}
