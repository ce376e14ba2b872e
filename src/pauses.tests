import exec { FakeExec, FakeStreams, Script, Scripts }
import net
import sim
import system { FakeDisk }
import unix { FakeProcess, Process }
import ./fake_proc { FakeTask, put }

fn with_waker() -> FakeExec {
  var fake = FakeExec.new()
  fake.register("/proc/self/exe", Script { steps: [:sleep(1h)] })
  fake
}

with Exec, Scripts = with_waker(),
  Fs, Disk, FileInfo, FileControl = FakeDisk.new(),
  Net = FakeStreams.new(),
  Process, ProcessControl = FakeProcess { live_pids: [100, 101] }

const family = [ProcessId { pid: 100, start_time: 7 }, ProcessId { pid: 101, start_time: 8 }]
const stop_and_resume: List<Text> = ["stop 100", "stop 101", "cont 101", "cont 100"]

fn sent() -> List<Text> {
  Process.sent_signals.map(signal => "{signal.what} {signal.pid}")
}

// A child is killed as its owner is dropped.
fn was_waker_killed() -> Bool { sim.dropped(sim.drop_count() - 1) is some(:child(_)) }

test "a family is stopped from the top and resumed from the bottom" {
  outcome = pause(family, 3s)
  expect sent() == stop_and_resume and 3s <= outcome.lasted < 3.1s
  expect Exec.calls == [["/proc/self/exe", "wake", "4s", "100:7", "101:8"]]
}

test "a cancel resumes it at once" {
  outcome = tasks.cancel_when(() => pause(family, 3s), () => { _ = tasks.sleep(1s) })
  expect sent() == stop_and_resume and outcome.lasted < 1.1s
}

test "nothing is stopped without a waker" {
  Exec.register("/proc/self/exe", Script { runnable: false })
  expect pause(family, 3s) fails NoWaker { .. }
  expect sent() == []
}

test "a process that has taken over a pid is left alone" {
  Process.start_times[101] = 9
  outcome = pause(family, 3s)
  expect sent() == ["stop 100", "cont 100"] and outcome.not_stopped.is_empty()
}

test "a process that can't be stopped is reported" {
  ProcessControl.signal_exact.answer_next(:failed(:denied))
  expect pause(family, 3s).not_stopped == [(family[0], FsError.denied)]
}

test "the waker resumes the processes after its time" {
  start = Clock.monotonic()
  expect wake(family, 4s)
  expect sent() == ["cont 101", "cont 100"] and Clock.monotonic() - start >= 4s
}

test "a slow start of the waker doesn't shorten the pause, or count as a part of it" {
  outcome = simulate(replay: "slow(Exec.spawn, 1, 2s)", () => pause(family, 3s))
  expect sent() == stop_and_resume and 3s <= outcome.lasted < 3.1s
}

test "nothing is stopped if the controller was held up until the waker may have gone" {
  expect simulate(replay: "slow(Exec.spawn, 1, 4s)", () => pause(family, 3s)) fails NoWaker { .. }
  expect sent() == []
}

test "a process that can't be resumed is reported, and the others are still resumed" {
  (outcome, _) = tasks.all(
    () => pause(family, 3s),
    () => {
      _ = tasks.sleep(1s)
      ProcessControl.signal_exact.answer_next(:failed(:denied))
    },
  )
  expect outcome.not_resumed == [(family[1], FsError.denied)]
  expect sent() == ["stop 100", "stop 101", "cont 100"] and Exec.signals.is_empty()
  expect not was_waker_killed()
}

test "the waker is killed after a pause, so that it can't resume a job that's stopped later" {
  _ = pause(family, 3s)
  expect was_waker_killed()
}

// Time in a pause is left out of a job's share, so too much of it would make a forecast hopeful.
test "if the controller is held up in a pause, it counts only until the waker has ended it" {
  (outcome, _) = tasks.all(
    () => pause(family, 3s),
    () => {
      _ = tasks.sleep(1s)
      sim.block_core(1m)
    },
  )
  expect outcome.lasted == 4s and sent() == stop_and_resume
}

// Holds the controller up just before it stops one process.
data SlowStop { pid: Int, delay: Duration }

SlowStop is ProcessControl {
  forward signal, signal_group, wait_for_exit, set_resource_limit, nice, set_affinity, lock_memory
  forward umask

  fn signal_exact(
    self,
    pid: Int,
    start_time: Int,
    what: unix.SignalKind,
  ) -> ProcessControl.signal_exact {
    if pid == @pid and what is :stop { sim.block_core(@delay) }
    ProcessControl.signal_exact(pid, start_time, what)
  }
}

type Seconds = Int where 0 <= it <= 6

test "whenever the controller is held up, a pause is ended once, by it or else by the waker" (
  seconds: Seconds,
) {
  held_for = 1s * seconds + 250ms
  held_before_stopping = each(none, 100, 101)
  (waker_takes, waker_code) = each((4s, 0), (4s, 1), (1h, 0))
  Exec.register("/proc/self/exe", Script { steps: [:sleep(waker_takes)], code: waker_code })
  start = Clock.monotonic()
  _ = tasks.all(
    () => with ProcessControl = SlowStop { pid: held_before_stopping else 0, delay: held_for } {
      pause(family, 3s)
    },
    () => if held_before_stopping is none {
      _ = tasks.sleep(1s)
      sim.block_core(held_for)
    },
  )

  // A waker that came before the last SIGSTOP has left that process stopped.
  last_stop = if held_before_stopping is none { 0s } else { held_for }
  waker_ended_it = waker_code == 0 and last_stop < waker_takes < Clock.monotonic() - start
  expect sent() == stop_and_resume[..if waker_ended_it { 2 } else { 4 }]
}

test "a cancel that comes after the waker has ended the pause resumes nothing either" {
  Exec.register("/proc/self/exe", Script { steps: [:sleep(4s)] })
  _ = tasks.cancel_when(
    () => pause(family, 3s),
    () => {
      _ = tasks.sleep(1s)
      sim.block_core(1m)
    },
  )
  expect sent() == ["stop 100", "stop 101"]
}

// How long a thread takes to stop once its process has been sent SIGSTOP.
table Lag | time: Duration {
  prompt  | 0s
  crowded | 15ms
  starved | 60ms
  stuck   | 1h
}

// A process with two threads. `parent` chooses one of those before it.
data Member { parent: u8, lags: [Lag; 2] }
type Members = List<Member> where 1 <= it.size <= 5

data Tree { members: Members, signaled: Map<Int, MonotonicTime> = Map() }

fn Tree.parent_of(self, at: Int) -> Int? {
  if at == 0 { none } else { @members[at].parent % at }
}

fn Tree.threads(self, at: Int) -> List<FakeTask> {
  first = FakeTask { pid: 100 + at, parent: @parent_of(at).map(parent => 100 + parent) else 1 }
  var threads: List<FakeTask> = [first, FakeTask { ..first, pid: 200 + at, thread_of: first.pid }]
  for which, edit thread in threads {
    since = @signaled.get(at) else continue
    if Clock.monotonic() - since >= @members[at].lags[which].time { thread.state = "T" }
  }

  threads
}

fn Tree.has_stopped(self, at: Int) -> Bool { @threads(at).all(thread => thread.state == "T") }

fn is_told_to_stop(at: Int) -> Bool {
  Process.sent_signals.last_where(signal => signal.pid == 100 + at)?.what == :stop
}

// Acts on the signals as Linux would. A process may stop as soon as it has been told to.
fn Tree.obey(edit self) {
  for at in 0..@members.size {
    if is_told_to_stop(at) and @parent_of(at) is some(parent) { expect @has_stopped(parent) }
  }

  for at in 0..@members.size {
    if is_told_to_stop(at) { _ = @signaled.get_or_insert(at, Clock.monotonic()) }
    for thread in @threads(at) { put(thread) }
  }
}

fn Tree.is_below_stuck(self, at: Int) -> Bool {
  parent = @parent_of(at) else return false
  @members[parent].lags.has(:stuck) or @is_below_stuck(parent)
}

test "no parent can see a child stopped, whatever the family and however slowly each stops" (
  members: Members,
) {
  var tree = Tree { members }
  targets = List.filled_by(members.size, at => ProcessId { pid: 100 + at, start_time: 7 })
  Process.live_pids = targets.map(target => Int(target.pid))
  tree.obey()
  (_, outcome) = tasks.all(
    () => while tasks.sleep(5ms) is :woke { tree.obey() },
    () => {
      paused = pause(targets, 500ms)
      tasks.cancel_siblings()
      paused
    },
  )

  expect sent().last_items(targets.size) == targets.reversed().map(target => "cont {target.pid}")
  for at in 0..members.size {
    expect sent().has("stop {100 + at}") == not tree.is_below_stuck(at)
  }

  // Waiting for a parent makes the pause no longer, and doesn't count as time stopped.
  expect 500ms <= outcome.lasted < 550ms
  for at, target in targets {
    since = tree.signaled.get(at) else Clock.monotonic()
    expect (outcome.time_stopped([targets[0], target]) - (Clock.monotonic() - since)).abs() < 20ms
  }
}
