import system { FakeDisk }
import ./fake_proc { FakeTask, put }
import ./linux
import ./processes { ProcessId }
import ./snapshot { Thread }

with Fs, Disk, FileInfo, FileControl = FakeDisk.new()

fn thread(id: Int, ran: Duration, waited: Duration, cpu: Int = 0) -> Thread {
  stat = FakeTask { pid: 100, processor: cpu }.stat()

  Thread { pid: 1, id, group: :top, stat, times: Times { ran, waited }, allowed: Set.of([cpu]) }
}

fn job(cpu: Duration, threads: [Thread]) -> Snapshot {
  ended_cpu = max(cpu - 1us * threads.sum(each => each.times.ran.micros()), 0s)
  Snapshot { processes: [], threads, cpu, ended_cpu }
}

test "threads' times are added up, and a new thread's count from its start" {
  earlier = job(10s, [thread(1, 10s, 20s)])
  later = job(13s, [thread(1, 12s, 23s), thread(2, 1s, 1s, cpu: 1)])
  expect between(earlier, later, 5s, none).used
    == Usage { elapsed: 5s, ran: 3s, waited: 4s, busiest: 5s, asleep: 0s }
}

test "children that came and went are counted" {
  earlier = job(10s, [thread(1, 0s, 0s)])
  later = job(12s, [thread(2, 10ms, 10ms)])
  expect between(earlier, later, 5s, none).used
    == Usage { elapsed: 5s, ran: 2s, waited: 3s, busiest: 20ms, asleep: 4.98s }
}

test "rounding to ticks isn't taken for such children" {
  earlier = job(10s, [thread(1, 10s, 0s)])
  later = job(10.02s, [thread(1, 10.001s, 1ms)])
  expect between(earlier, later, 5s, none).used
    == Usage { elapsed: 5s, ran: 1ms, waited: 1ms, busiest: 2ms, asleep: 4.998s }
}

test "a child that leaves the job doesn't take its time back" {
  earlier = job(110s, [thread(1, 10s, 0s), thread(2, 100s, 0s)])
  expect between(earlier, job(12s, [thread(1, 12s, 0s)]), 5s, none).used.ran == 2s
}

// A round of a second, with a pause in the first three quarters.
fn borrowed_in(earlier: Snapshot, resumed: Snapshot, later: Snapshot) -> Duration {
  borrowed(between(earlier, later, 1s, none), resumed, later, 250ms)
}

test "a job has borrowed what it ran for beyond its share after the pause" {
  (in_pause, expected) = each((375ms, 187.5ms), (187.5ms, 0s), (0s, -187.5ms))
  snapshots = [0s, in_pause, in_pause + 62.5ms].map(ran => job(ran, [thread(1, ran, 0s)]))
  expect borrowed_in(snapshots[0], snapshots[1], snapshots[2]) == expected
}

test "children that came and went count toward that share, up to all of the job's processors" {
  later = job(each(250ms, 100s), [thread(3, 5ms, 5ms)])
  expect borrowed_in(job(0s, []), job(187.5ms, [thread(2, 5ms, 5ms)]), later) == 0s
}

test "an idle wrapper doesn't count toward where a job runs" {
  later = job(3s, [thread(1, 1ms, 0s, cpu: 3), thread(2, 3s, 2s, cpu: 1)])
  expect between(job(0s, []), later, 5s, none).place == Placement {
    allowed: Set.of([1]),
    current: Set.of([1]),
    groups: Set.of([:top]),
    busy_nice: 0,
  }
}

test "a worker that's less busy than another still counts toward it" {
  later = job(4s, [thread(1, 1s, 0s, cpu: 3), thread(2, 3s, 2s, cpu: 1)])
  expect between(job(0s, []), later, 5s, none).place.allowed == Set.of([1, 3])
}

fn pace_in_8s(ran: Duration, waited: Duration) -> Pace {
  Usage { elapsed: 8s, ran, waited }.pace(4)
}

test "a job is held back by whichever it waits for longer" {
  expect pace_in_8s(8s, 0s) == Pace { share: 1.0, demand: 1.0, bottleneck: :own_speed }
  expect pace_in_8s(4s, 4s) == Pace { share: 0.5, demand: 1.0, bottleneck: :contention }
  expect pace_in_8s(1s, 4s) == Pace { share: 0.125, demand: 0.25, bottleneck: :contention }
  expect pace_in_8s(0s, 0s) == Pace { share: 0.0, demand: 0.0, bottleneck: :elsewhere }
  expect pace_in_8s(1s, 3s) == Pace { share: 0.125, demand: 0.2, bottleneck: :elsewhere }
  expect pace_in_8s(2s, 3s) == Pace { share: 0.25, demand: 0.4, bottleneck: :elsewhere }
  expect pace_in_8s(16s, 8s) == Pace { share: 2.0, demand: 3.0, bottleneck: :contention }
  expect pace_in_8s(32s, 32s) == Pace { share: 4.0, demand: 4.0, bottleneck: :own_speed }
}

test "a job that never got a processor is waiting for one" {
  expect pace_in_8s(0s, each(5s, 8s)).bottleneck == :contention
}

// A job that was seen asleep for this much of 8 s, and whose threads each had these times.
fn pace_of(threads: Size, ran: Duration, waited: Duration, asleep: Duration) -> Pace {
  later = job(ran * threads, List.filled_by(threads, id => thread(id, ran, waited)))
  between(job(0s, []), later, 8s, Seen { awake: 8s - asleep, asleep }).used.pace(1)
}

test "with the same counts, glances tell threads that wake together from those that take turns" {
  expect pace_of(8, 250ms, 750ms, asleep: 0s)
    == Pace { share: 0.25, demand: 1.0, bottleneck: :contention }
  expect pace_of(8, 250ms, 750ms, asleep: 3.2s).bottleneck == :contention
  expect pace_of(8, 250ms, 750ms, asleep: 3.3s).bottleneck == :elsewhere
  expect pace_of(8, 250ms, 750ms, asleep: 4s)
    == Pace { share: 0.25, demand: 0.5, bottleneck: :elsewhere }
}

test "a thread that was awake for half of the time settles it, whatever the glances saw" {
  expect pace_of(2, 1s, 3s, asleep: 8s).bottleneck == :contention
}

test "only a job whose counts leave doubt needs glances" {
  expect Usage { elapsed: 8s, ran: 2s, waited: 6s, busiest: 1s }.needs_glances()
  expect not Usage { elapsed: 8s, ran: 2s, waited: 1s, busiest: 3s }.needs_glances()
  expect not Usage { elapsed: 8s, ran: 8s, waited: 24s, busiest: 8s }.needs_glances()
}

test "a script that's caught between two of its children is still found to be waiting" {
  var script = thread(1, 0s, 0s)
  script.stat.state = each(proc.State.sleeping, :runnable)
  ran = 1s * each(1..=7)
  used = between(job(0s, [script]), job(ran, [script]), 8s, Seen { awake: 8s }).used
  expect used.waited == 8s - ran and used.pace(1).bottleneck == :contention
}

type Seconds = Int where 1 <= it <= 60

test "short-lived children waited just while they were seen awake and weren't running" (
  ran: Seconds,
  waited: Seconds,
  asleep: Seconds,
  state_at_look: proc.State,
) {
  var script = thread(1, 0s, 0s)
  script.stat.state = state_at_look
  seen = Seen { awake: 1s * (ran + waited), asleep: 1s * asleep }
  used = between(job(0s, [script]), job(1s * ran, [script]), seen.awake + seen.asleep, seen).used
  expect used.blocked() <= seen.asleep

  // The time awake goes through a float, which can lose a microsecond.
  expect (used.waited - 1s * waited).abs() <= 1us
}

test "a script that sleeps between its children isn't waiting for processors in that time" {
  script = thread(1, 0s, 0s)
  used = between(job(0s, [script]), job(7s, [script]), 10s, Seen { awake: 7s, asleep: 3s }).used
  expect used.waited == 0s and used.pace(1).bottleneck == :elsewhere
}

type Few = Int where 2 <= it <= 4

test "short-lived children that run side by side wait no more than those that were seen" (
  at_look: Few,
  ran: Seconds,
  is_crowded: Bool,
) {
  // On average two of them run, and on a crowded machine each waits for as long as it runs.
  waited = if is_crowded { 100ms } else { 0s }
  count = if is_crowded { 4 } else { at_look }
  children = List.filled_by(count, cpu => thread(cpu, 100ms, waited, cpu))
  elapsed = 1s * ran
  used = between(job(0s, []), job(elapsed * 2, children), elapsed, Seen { awake: elapsed }).used
  expect used.waited == if is_crowded { elapsed * 2 } else { 0s }
  expect (used.pace(4).bottleneck is :contention) == is_crowded
}

test "a job's top speed allows for the time in which its workers sleep" {
  busy = Usage { elapsed: 8s, ran: 4s, waited: 4s, busiest: 8s }
  expect busy.top_speed(4) == 1.0
  expect Usage { ..busy, waited: 20s }.top_speed(each(3, 4)).is_near(3.0, 1e-9)
  expect Usage { ..busy, waited: 20s }.top_speed(2) == 2.0
  expect Usage { ..busy, busiest: 2s }.top_speed(4) == 1.0                // They take turns.
  expect Usage { ..busy, waited: 6s, busiest: 2.5s }.top_speed(4) == 1.0  // So do these, on Linux.

  // Each of four workers runs for as long as it sleeps.
  expect Usage { ..busy, ran: 8s, waited: 16s, busiest: 6s, asleep: 1s }.top_speed(4) == 2.0
  expect Usage { elapsed: 8s, ran: 1s, waited: 1s, busiest: 2s, asleep: 6s }.top_speed(4) == 0.125
  expect Usage {}.top_speed(4) == 0.0
}

table Count | value: Int {
  one       | 1
  two       | 2
  sixteen   | 16
  many      | 24
}

// Each of the job's `parents` runs short-lived workers, of which some are there `at_once`. Its idle
// threads and idle processes each wake for a moment in every round. `phase` is how far into a tick
// each count starts, in milliseconds.
data Shape {
  parents: Count,
  at_once: Count?,
  are_threads: Bool,
  idle_threads: Count?,
  idle_processes: Count?,
  phase: u8,
}

const wake = 200us

// Each count can be out by a tick, but that doesn't grow from round to round.
const rounds_measured = 25

// Returns the job after some rounds, in each of which the workers that ended had run for `ended`.
fn Shape.after(self, rounds: Int, ended: Duration) -> Snapshot {
  start = 1ms * (@phase % 10)
  var tasks = List.filled_by(@parents.value, at => {
    finished = start + ended * rounds / @parents.value
    FakeTask {
      pid: 100 + at,
      parent: if at == 0 { 1 } else { 100 },
      state: "S",
      ran: start + wake * rounds,
      other_threads: if @are_threads { finished } else { 0s },
      reaped: if @are_threads { start } else { finished },
    }
  })

  idle = FakeTask { pid: 0, parent: 100, state: "S", ran: start + wake * rounds }
  for at in 0..(@idle_threads?.value else 0) {
    tasks.push(FakeTask { ..idle, pid: 200 + at, thread_of: 100 })
  }

  for at in 0..(@idle_processes?.value else 0) { tasks.push(FakeTask { ..idle, pid: 300 + at }) }
  for at in 0..(@at_once?.value else 0) {
    parent = 100 + at % @parents.value
    thread_of = if @are_threads { parent } else { none }
    tasks.push(FakeTask { pid: 1000 + 100 * rounds + at, parent, thread_of, ran: 3ms })
  }

  for task in copy tasks {
    if task.thread_of is some(pid) { tasks[pid - 100].other_threads += task.ran }
  }

  Fs.files.clear()
  for task in tasks { put(task) }

  root = ProcessId { pid: 100, start_time: 7 }
  linux.read_job(linux.process_table(), root, Set.of([0])) else panic("it's running")
}

fn Shape.usage_in_all(self, ended: Duration) -> Usage {
  var total = Usage {}, earlier = @after(0, ended)
  for round in 1..=rounds_measured {
    later = @after(round, ended)
    total = total.plus(between(earlier, later, 1s, Seen { awake: 1s }).used)
    earlier = later
  }

  total
}

fn Shape.time_waking(self) -> Duration {
  wake * (@parents.value + (@idle_threads?.value else 0) + (@idle_processes?.value else 0))
}

type Tenths = Int where 3 <= it <= 8

test "a job's time is measured to within a tenth, whatever workers it has and however briefly" (
  shape: Shape,
  tenths: Tenths,
) {
  set_time_limit(120s)
  ran = (100ms * tenths + shape.time_waking()) * rounds_measured
  used = shape.usage_in_all(100ms * tenths)
  expect (used.ran - ran).abs() * 10 <= ran and used.pace(1).bottleneck == :contention
}

// Once a process has lost a thread, its rounding can't be told from the time of another.
test "if no worker ends, a job's time is just that of its threads, however its totals are rounded" (
  shape: Shape,
) {
  set_time_limit(120s)
  used = Shape { ..shape, at_once: none, are_threads: false }.usage_in_all(0s)
  expect used.ran == shape.time_waking() * rounds_measured and used.waited == 0s
}
