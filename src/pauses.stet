// Stops processes for a short time. A job that's left stopped would miss its deadline for certain,
// so each pause is backed by a waker: a second copy of this program, which resumes the processes if
// this one has been killed or suspended.
import exec
import system { FsError }
import tasks
import unix { ProcessControl }
import ./linux
import ./processes { ProcessId }

// How long after the end of a pause the waker steps in.
pub const grace = 1s

pub data NoWaker { why: Text }

// `stopped_after` has how far into the pause each process was sent SIGSTOP, if it was. Those that
// couldn't be stopped or resumed are listed with the reason.
pub data Outcome {
  lasted: Duration,
  stopped_after: Map<ProcessId, Duration>,
  not_stopped: List<(ProcessId, FsError)>,
  not_resumed: List<(ProcessId, FsError)>,
}

// Returns how long these were all stopped for. Any more would make their job look faster than it
// is.
pub fn Outcome.time_stopped(self, job: [ProcessId]) -> Duration {
  latest = job.map(process => @stopped_after.get(process) else @lasted).max() else 0s
  max(@lasted - latest, 0s)
}

fn start_waker(targets: [ProcessId], after: Duration) -> exec.ChildId {
  claim if succeeds { exec.start_detached returned :started(_) }

  names = targets.map(target => target.text())
  command: Command = "/proc/self/exe wake {exec.any_argument("{after}")} {exec.any_argument(names)}"

  // In a session of its own, it isn't ended along with this program by the terminal.
  match exec.start_detached(command, exec.Start { group: :new_session }) {
    :started(waker) => waker
    :not_runnable => fail NoWaker { why: "it can't be run" }
    :failed(reason) => fail NoWaker { why: "{reason}" }
  }
}

// Returns the reason if it failed. A process that has ended needs no signal.
fn send(target: ProcessId, signal: unix.SignalKind) -> FsError? {
  claim ProcessControl.signal_exact(target.pid, target.start_time, signal) called
  claim ProcessControl.signal_exact.calls.size <= 1

  match ProcessControl.signal_exact(target.pid, target.start_time, signal) {
    :done | :failed(:missing) => none
    :failed(reason) => reason
  }
}

// SIGSTOP takes effect only when a process next runs. A parent that saw its child stop before then
// could take the child for done, or stop itself for good. `parents` has those that have been read,
// and whether each had stopped.
fn is_unwatched(target: ProcessId, pausing: Set<Int>, edit parents: Map<Int, Bool>) -> Bool {
  {
    parent = linux.parent_of(target.pid) else return true
    not pausing.has(parent) or parents.get_or_insert_by(parent, () => linux.has_stopped(parent))
  } catch _ {
    false
  }
}

// Stops each process once its parent has stopped, if that's within the pause. It returns an
// outcome's `stopped_after` and `not_stopped`.
fn stop(
  targets: [ProcessId],
  start: MonotonicTime,
  length: Duration,
) -> (Map<ProcessId, Duration>, List<(ProcessId, FsError)>) {
  pausing = Set.of(targets.map(target => Int(target.pid)))
  var sent = Map<ProcessId, Duration>(), failures = List<(ProcessId, FsError)>()
  loop {
    var parents = Map<Int, Bool>()
    for target in targets {
      if sent.has(target) or not is_unwatched(target, pausing, edit parents) { continue }
      if send(target, :stop) is some(reason) { failures.push((target, reason)) }
      sent[target] = Clock.monotonic() - start
    }

    if targets.all(target => sent.has(target)) { break }
    waited = Clock.monotonic() - start
    if tasks.sleep(min(1ms + waited / 8, length - waited)) is not :woke { break }
    if Clock.monotonic() - start >= length { break }
  }

  (sent, failures)
}

// Children are resumed before their parents, so that no parent sees a child that's stopped.
fn resume(targets: [ProcessId]) -> List<(ProcessId, FsError)> {
  claim every target in targets { send(target, :cont) called }
  claim before send(target, signal) { targets.has(target) and signal is :cont }

  var failures = List<(ProcessId, FsError)>()
  for target in reverse targets {
    if send(target, :cont) is some(reason) { failures.push((target, reason)) }
  }

  failures
}

// A waker exits with 0 only once it has waited for its whole time and resumed every process.
fn has_succeeded(waker: exec.ChildId) -> Bool {
  claim result == exec.wait_for_end returned :exited(0)

  tasks.uncanceled(5ms, () => exec.wait_for_end(waker)) is :exited(0)
}

// `targets` has each parent before its children. A cancel ends the pause at once.
pub fn pause(targets: [ProcessId], length: Duration) -> Outcome {
  // Nothing is stopped until the waker is running, and all that was stopped is resumed.
  claim before send(target, signal) {
    targets.has(target) and (signal is :cont or signal is :stop) and start_waker returned _
  }

  claim if succeeds {
    resume(targets) returned _ or has_succeeded returned true
  } else {
    send never called
  }

  claim before send(_, signal) {
    if signal is :stop { not resume called and not has_succeeded called }
  }

  claim before send(target, signal) {
    if signal is :stop { last is_unwatched(target, _, _) returned true }
  }

  // Each process is sent SIGSTOP unless its parent could still see that, and the waker is told of
  // them all.
  claim if succeeds {
    every target in targets {
      send(target, :stop) called or is_unwatched(target, _, _) returned false
    }
  }

  claim before start_waker(told, after) { told == targets and after == length + grace }

  waker_due = Clock.monotonic() + length + grace
  waker = start_waker(targets, length + grace)
  start = Clock.monotonic()
  if start >= waker_due {
    // It may have come and gone already.
    _ = waker.into_owner()
    fail NoWaker { why: "the controller was held up" }
  }

  (stopped_after, not_stopped) = stop(targets, start, length)
  stopped_by = Clock.monotonic()
  _ = tasks.sleep(start + length - stopped_by)

  // If the waker has ended the pause, a process that's stopped now was stopped by someone else.
  is_over = stopped_by < waker_due <= Clock.monotonic() and has_succeeded(waker)
  failures = if is_over { [] } else { resume(targets) }
  not_resumed = failures.filter(((target, _)) => not not_stopped.any(f => f.0 == target))

  // The waker is killed as its owner is dropped, unless it may yet do better than this did.
  if not_resumed.is_empty() { _ = waker.into_owner() }
  lasted = min(Clock.monotonic() - start, length + grace)
  Outcome { lasted, stopped_after, not_stopped, not_resumed }
}

// This is all that the waker does, and a cancel ends its wait. It returns whether it succeeded.
pub fn wake(targets: [ProcessId], after: Duration) -> Bool {
  claim every target in targets { send(target, :cont) called }

  _ = tasks.sleep(after)
  resume(targets).is_empty()
}
