// These tests run whole nights on a simulated machine with one processor, which its jobs share.
import exec { FakeExec, FakeStreams, Script, Scripts }
import net
import system { Disks, FakeDisk, FakeEnv, FakeStdout }
import unix { FakeProcess, Process, ProcessControl }
import ./fake_proc { FakeTask }

fn programs() -> FakeExec {
  var fake = FakeExec.new()
  fake.register("/proc/self/exe", Script { steps: [:sleep(1h)] })
  fake.register("renice", Script {})
  fake
}

with Fs, Disk, Disks, FileInfo, FileControl = FakeDisk.new(),
  Env = FakeEnv.new(),
  Stdout, Console = FakeStdout.new(),
  Exec, Scripts = programs(),
  Net = FakeStreams.new(),
  Process, ProcessControl = FakeProcess { live_pids: [100, 101, 102] }

// Workers that do a job's work while its first thread sleeps. They all work at once, unless each
// has a `turn` of so many steps.
data Crew { size: Size = 0, are_threads: Bool = false, turn: Int? = none }

// Readings arrive once in a `period` of so many steps, and keep a job `awake` for some of them.
data Feed { period: Int = 1, awake: Int = 1 }

// A job whose records take 10 ms each. One that `is_blocked` mostly waits for a slow disk.
data Batch {
  name: Text,
  work: Duration,
  due_in: Duration,
  is_blocked: Bool = false,
  crew: Crew = Crew {},
  feed: Feed = Feed {},
}

// `task` has the times of the job as a whole.
data Running {
  batch: Batch,
  task: FakeTask,
  workers: List<FakeTask>,
  finished_after: Duration? = none,
}

const step = 250ms
const record_cost = 10ms

fn publish(job: Running) {
  is_waiting = not job.workers.is_empty() and job.finished_after is none
  first = if is_waiting { FakeTask { pid: job.task.pid, state: "S" } } else { job.task }
  for task in [first] + job.workers {
    for (path, text) in task.files() { Fs.write_file(path, text) }
  }

  Fs.write_file(job.batch.name, "{min(job.task.ran, job.batch.work) / record_cost}\n")
}

fn wants_processor(job: Running, steps: Int) -> Bool {
  job.task.state == "R"
    and not is_paused(job.task.pid)
    and (not job.batch.is_blocked or steps % 10 == 0)
    and steps % job.batch.feed.period < job.batch.feed.awake
}

fn start_workers(crew: Crew, parent: Int) -> List<FakeTask> {
  thread_of = if crew.are_threads { parent } else { none }
  List.filled_by(crew.size, at => FakeTask {
    pid: parent * 1000 + at,
    parent,
    thread_of,
    state: "S",
  })
}

// Divides the job's share of a step among the workers that are awake.
fn run_workers(edit job: Running, share: Duration, steps: Int) {
  crew = job.batch.crew
  for at, edit worker in job.workers {
    is_awake = crew.turn.map(turn => steps / turn % crew.size == at) else true
    worker.state = if is_awake { "R" } else { "S" }
    if not is_awake { continue }
    ran = if crew.turn is none { share / crew.size } else { share }
    worker.ran += ran
    worker.waited += step - ran
  }
}

fn rest_workers(edit job: Running) {
  if job.workers.all(worker => worker.state == "S") { return }
  for edit worker in job.workers { worker.state = "S" }
  publish(job)
}

// The machine follows the signals that have been sent so far, and the calls of renice.
fn is_paused(pid: Int) -> Bool {
  Process.sent_signals.last_where(signal => signal.pid == pid)?.what == :stop
}

fn niceness(pid: Int) -> Int {
  if not Exec.scripts.any(script => script.program == "renice") { return 0 }
  call =
    Exec.calls.last_where(words => words[0] == "renice" and words[4..].has("{pid}")) else return 0
  call[2].to_int() else panic("renice was given no priority")
}

fn weight(job: Running) -> F64 { F64(0.8).powi(job.task.nice) }

fn run_machine(edit running: List<Running>) {
  var steps = 0, idle = 0s
  while running.any(job => job.finished_after is none) and tasks.sleep(step) is :woke {
    steps += 1
    for edit job in running { job.task.nice = niceness(job.task.pid) }
    rivals = running.filter(job => wants_processor(job, steps))
    if rivals.is_empty() { idle += step }
    for edit job in running {
      if not wants_processor(job, steps) {
        rest_workers(edit job)
        continue
      }

      share = meter.time_for(step.float_seconds() * weight(job), rivals.sum(weight))
      job.task.ran += share
      job.task.waited += step - share
      run_workers(edit job, share, steps)
      if job.task.ran >= job.batch.work {
        job.task.state = "Z"
        job.finished_after = step * steps
      }

      publish(job)
    }

    Fs.write_file("/proc/stat", "cpu0 0 0 0 {idle / 10ms} 0\n")
  }
}

data Outcome { is_all_on_time: Bool, jobs: List<Running>, log: Text }

const pausing = Rules { margin: 10s, pause: 3.75s }

fn run_night(batches: [Batch], rules: Rules = pausing) -> Outcome {
  for (path, text) in fake_proc.machine_files { Fs.write_file(path, text) }
  var running = List<Running>(), listed = List<Job>()
  for at, batch in batches {
    pid = 100 + at
    running.push(Running { batch, task: FakeTask { pid }, workers: start_workers(batch.crew, pid) })
    publish(running[at])
    due = Clock.now() + batch.due_in
    records = batch.work / record_cost
    listed.push(Job { name: batch.name, pid, due, records, progress: "./{batch.name}" })
  }

  schedule = Schedule { interval: 5s, report_every: 10m }
  (_, is_all_on_time) = tasks.all(
    () => run_machine(edit running),
    () => run(listed, linux.process_table(), schedule, rules),
  )
  Outcome { is_all_on_time, jobs: running, log: Stdout.out.utf8_lossy() }
}

test "jobs that are on time are only watched" {
  outcome = run_night([
    Batch { name: "north", work: 30s, due_in: 5m },
    Batch { name: "south", work: 30s, due_in: 9m },
  ])
  expect outcome.is_all_on_time and not outcome.log.contains("warning")
  expect Process.sent_signals.is_empty()
}

test "work that can't fit is warned of once, as soon as it's measured" {
  outcome = run_night([
    Batch { name: "north", work: 60s, due_in: 100s },
    Batch { name: "south", work: 60s, due_in: 110s },
  ])
  expect not outcome.is_all_on_time and outcome.log.count("north, south can't fit") == 1
  expect outcome.log.contains("09:00:25 warning: the work of north, south can't fit in the 1m2")
  expect outcome.log.contains("warning: north was due at 09:01:40")
}

test "a job that's late for another reason is warned of as that" {
  outcome = run_night([Batch { name: "north", work: 10s, due_in: 80s, is_blocked: true }])
  expect outcome.log.contains("late, and is waiting on something other than processors")
  expect not outcome.log.contains("can't fit")
}

// Left alone, north would take three minutes.
fn three_districts() -> List<Batch> {
  [
    Batch { name: "north", work: 60s, due_in: 2m },
    Batch { name: "south", work: 60s, due_in: 10m },
    Batch { name: "east", work: 60s, due_in: 5m },
  ]
}

test "pauses bring in a job that would have been late" {
  outcome = run_night(three_districts())
  expect outcome.is_all_on_time and outcome.log.count("pausing south at times, to help north") == 1
  expect Process.sent_signals.all(signal => signal.pid != 100)
  expect not is_paused(101) and not is_paused(102)
}

test "without them it is late" {
  outcome = run_night(three_districts(), Rules { ..pausing, pause: 0s })
  expect outcome.jobs[0].finished_after == 180.25s and Process.sent_signals.is_empty()
}

test "a late job that's waiting for a disk slows nobody" {
  outcome = run_night([
    Batch { name: "north", work: 5s, due_in: 40s, is_blocked: true },
    Batch { name: "south", work: 100s, due_in: 1h },
  ])
  expect not outcome.is_all_on_time and Process.sent_signals.is_empty()
}

fn expect_to_wait_on_something_else(outcome: Outcome) {
  expect Process.sent_signals.is_empty() and Exec.calls.is_empty()
  expect outcome.log.contains("late, and is waiting on something other than processors")
  expect not outcome.log.contains("waiting for processors")
  expect outcome.log.lines()
    .any(row => row.starts_with("  north") and row.contains("something else"))
}

// The readings keep time with the rounds, so every round finds the workers in the same state.
test "a late job whose workers are waiting for readings slows nobody" {
  crew = Crew { size: 8, are_threads: each(false, true) }
  north = Batch { name: "north", work: 10s, due_in: 40s, crew, feed: Feed { period: 5 } }
  south = Batch { name: "south", work: 60s, due_in: 1h }
  outcome = run_night([north, south][..each(2, 1)], Rules { ..pausing, floor: 10 })
  expect_to_wait_on_something_else(outcome)
  expect not outcome.is_all_on_time

  // Its work would fit on the processor until the last round before its deadline.
  expect outcome.log.lines()
    .filter(line => line.contains("can't fit"))
    .all(line => line >= "09:00:35")
}

test "a job is helped whether its workers are all busy or take turns" {
  crew = Crew { size: 4, turn: if each(false, true) { 1 } else { none } }
  outcome = run_night([
    Batch { name: "north", work: 30s, due_in: 52s, crew },
    Batch { name: "south", work: 30s, due_in: 1h },
  ])
  expect outcome.is_all_on_time and outcome.log.contains("pausing south at times, to help north")
}

test "a job that can't be paused is tried only once" {
  ProcessControl.signal_exact.answer_next(:failed(:denied))
  outcome = run_night(three_districts()[..2].map(batch => Batch { ..batch, work: 70s }))
  expect outcome.log.count("warning: south can't be paused: access is denied") == 1
  expect Process.sent_signals.all(signal => signal.what is :cont)
}

test "priorities alone bring in a late job, a step at a time, down to the floor" {
  north = Batch { name: "north", work: 200s, due_in: 5m }
  south = Batch { name: "south", work: 100s, due_in: 1h }
  outcome = run_night([north, south], Rules { margin: 1m, pause: 0s, floor: 7 })
  expect outcome.is_all_on_time
  expect Exec.calls.map(words => words[1..].join(" "))
    == ["--priority 3 --pid 101", "--priority 6 --pid 101", "--priority 7 --pid 101"]
  expect outcome.log.contains("lowered south to nice 7, to help north")
}

test "no priority is lowered where pauses are enough" {
  north = Batch { name: "north", work: 100s, due_in: 200s }
  south = Batch { name: "south", work: 150s, due_in: 1h }
  outcome = run_night([north, south], Rules { ..pausing, floor: 19 })
  expect outcome.is_all_on_time and outcome.jobs[1].task.nice == 0
}

test "a job whose priority can't be lowered is still paused" {
  Exec.scripts.clear()
  Exec.register("/proc/self/exe", Script { steps: [:sleep(1h)] })
  north = Batch { name: "north", work: 100s, due_in: 130s }
  south = Batch { name: "south", work: 100s, due_in: 1h }
  outcome = run_night([north, south], Rules { ..pausing, margin: 15s, floor: 19 })
  expect outcome.is_all_on_time and outcome.log.count("priority of south can't be lowered") == 1
}

type TensOfSeconds = Int where 1 <= it <= 8
type Deadline = Int where 1 <= it <= 40
data District { work: TensOfSeconds, due: Deadline }

// With equal shares and no controller, a job runs beside each other one until either is done.
fn finish_if_left_alone(batch: Batch, batches: [Batch]) -> Duration {
  1s * batches.sum(other => min(other.work, batch.work).seconds())
}

test "no job that would have been on time is made late" (
  districts: [District; 3],
  has_floor: Bool,
) {
  set_time_limit(120s)
  batches = [0, 1, 2].map(at => {
    Batch { name: "job{at}", work: 10s * districts[at].work, due_in: 10s * districts[at].due }
  })

  outcome = run_night(batches, Rules { ..pausing, floor: if has_floor { 9 } else { none } })
  for job in outcome.jobs {
    expect not is_paused(job.task.pid) and job.task.nice <= if has_floor { 9 } else { 0 }
    alone = finish_if_left_alone(job.batch, batches)

    // The machine works in steps, so each of the three jobs may end up to one step late.
    expect job.finished_after is some(time) and time <= max(job.batch.due_in, alone + step * 3)
  }
}

type CrewSize = Int where 1 <= it <= 12
type Steps = Int where 1 <= it <= 6

test "no job is slowed for one that's mostly asleep, whatever its workers" (
  size: CrewSize,
  are_threads: Bool,
  turn: Steps?,
  awake: Steps,
  longer_asleep: Steps,
) {
  set_time_limit(120s)
  crew = Crew { size, are_threads, turn }
  feed = Feed { period: 2 * awake + longer_asleep, awake }

  // It gets half of the processor while it's awake, so it takes a minute.
  north = Batch { name: "north", work: 30s * awake / feed.period, due_in: 40s, crew, feed }
  south = Batch { name: "south", work: 60s, due_in: 1h }
  expect_to_wait_on_something_else(run_night([north, south], Rules { ..pausing, floor: 10 }))
}

test "a job that always wants a processor is brought in on time, whatever its workers" (
  size: CrewSize,
  are_threads: Bool,
  turn: Steps?,
) {
  set_time_limit(120s)

  // The longest turns last for more than a round.
  crew = Crew { size, are_threads, turn: turn.map(steps => steps * steps) }
  outcome = run_night([
    Batch { name: "north", work: 30s, due_in: 52s, crew },
    Batch { name: "south", work: 30s, due_in: 1h },
  ])
  expect outcome.is_all_on_time and not outcome.log.contains("something")
}
