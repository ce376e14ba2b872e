// These tests run whole nights on a simulated machine with one processor, which its jobs share.
import system { Disks, FakeDisk, FakeEnv, FakeStdout }
import ./fake_proc { FakeTask }

with Fs, Disk, Disks, FileInfo, FileControl = FakeDisk.new(),
  Env = FakeEnv.new(),
  Stdout, Console = FakeStdout.new()

// A job whose records take 10 ms each. One that `is_blocked` mostly waits for a slow disk.
data Batch { name: Text, work: Duration, due_in: Duration, is_blocked: Bool = false }

data Running { batch: Batch, task: FakeTask, finished_after: Duration? = none }

const step = 250ms
const record_cost = 10ms

fn publish(job: Running) {
  for (path, text) in job.task.files() { Fs.write_file(path, text) }
  Fs.write_file(job.batch.name, "{min(job.task.ran, job.batch.work) / record_cost}\n")
}

fn wants_processor(job: Running, steps: Int) -> Bool {
  job.task.state == "R" and (not job.batch.is_blocked or steps % 10 == 0)
}

fn run_machine(edit running: List<Running>) {
  var steps = 0, idle = 0s
  while running.any(job => job.finished_after is none) and tasks.sleep(step) is :woke {
    steps += 1
    rivals = running.count(job => wants_processor(job, steps))
    if rivals == 0 { idle += step }
    for edit job in running {
      if not wants_processor(job, steps) { continue }
      share = step / rivals
      job.task.ran += share
      job.task.waited += step - share
      if job.task.ran >= job.batch.work {
        job.task.state = "Z"
        job.finished_after = step * steps
      }

      publish(job)
    }

    Fs.write_file("/proc/stat", "cpu0 0 0 0 {idle / 10ms} 0\n")
  }
}

data Outcome { is_all_on_time: Bool, jobs: List<Running>, log: Text }

fn run_night(batches: [Batch]) -> Outcome {
  for (path, text) in fake_proc.machine_files { Fs.write_file(path, text) }
  var running = List<Running>(), listed = List<Job>()
  for at, batch in batches {
    pid = 100 + at
    running.push(Running { batch, task: FakeTask { pid } })
    publish(running[at])
    due = Clock.now() + batch.due_in
    records = batch.work / record_cost
    listed.push(Job { name: batch.name, pid, due, records, progress: "./{batch.name}" })
  }

  schedule = Schedule { interval: 5s, report_every: 10m }
  (_, is_all_on_time) =
    tasks.all(() => run_machine(edit running), () => run(listed, linux.process_table(), schedule))
  Outcome { is_all_on_time, jobs: running, log: Stdout.out.utf8_lossy() }
}

test "jobs that are on time are only watched" {
  outcome = run_night([
    Batch { name: "north", work: 30s, due_in: 5m },
    Batch { name: "south", work: 30s, due_in: 9m },
  ])
  expect outcome.is_all_on_time and not outcome.log.contains("warning")
}

test "work that can't fit is warned of once, as soon as it's measured" {
  outcome = run_night([
    Batch { name: "north", work: 60s, due_in: 100s },
    Batch { name: "south", work: 60s, due_in: 110s },
  ])
  expect not outcome.is_all_on_time and outcome.log.count("north, south can't fit") == 1
  expect outcome.log.contains("09:00:25 warning: the work of north, south can't fit in the 1m2")
  expect outcome.log.contains("warning: north was due at 09:01:40")
}

test "a job that's late for another reason is warned of as that" {
  outcome = run_night([Batch { name: "north", work: 10s, due_in: 80s, is_blocked: true }])
  expect outcome.log.contains("late, and is waiting on something other than processors")
  expect not outcome.log.contains("can't fit")
}
