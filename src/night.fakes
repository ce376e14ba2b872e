// Runs a whole night on a simulated machine. A test that uses it needs `with night`.
import exec { FakeExec, FakeStreams, Script, Scripts }
import net
import sim
import system { Disks, FakeDisk, FakeEnv, FakeStdout }
import tasks
import unix { FakeProcess, FakeStderr, Process, ProcessControl, Stderr }
import ./fake_machine { Batch, Machine, Running, step }
import ./fake_proc { put }
import ./holdups { FakeHoldups, Holdups, SlowPrints, SlowReads }
import ./jobs { Job }
import ./linux
import ./policy { Rules }
import ./proc { Nice }

fn programs() -> FakeExec {
  var fake = FakeExec.new()
  fake.register("/proc/self/exe", Script { steps: [:sleep(1h)] })
  fake.register("renice", Script {})
  fake.register("./page", Script {})
  fake
}

with Fs, Disk, Disks, FileInfo, FileControl = FakeDisk.new(),
  Env = FakeEnv.new(),
  Stdout, Console = FakeStdout.new(),
  Stderr = FakeStderr.new(),
  Exec, Scripts = programs(),
  Holdups = FakeHoldups {},
  Net = FakeStreams.new(),
  Process, ProcessControl = FakeProcess.new()

fn publish(job: Running) {
  for task in job.tasks() { put(task) }
  if not job.batch.has_progress_file { return }

  // A job keeps its file open, so it goes on writing to one that a test has moved aside.
  moved = "{job.batch.name}.moved"
  Fs.write_file(if Fs.files.has(moved) { moved } else { job.batch.name }, "{job.reported()}\n")
}

// The machine follows the signals that have been sent so far, and the calls of renice.
pub fn is_paused(pid: Int) -> Bool {
  Process.sent_signals.last_where(signal => signal.pid == pid)?.what == :stop
}

pub fn niceness(pid: Int, at_first: Int = 0) -> Int {
  if not Exec.scripts.any(script => script.program == "renice") { return at_first }
  call = Exec.calls.last_where(words => words[0] == "renice" and words[4..].has("{pid}"))
    else return at_first
  call[2].to_int() else panic("renice was given no priority")
}

// A process that has been paused shows that at once, and not at the machine's next step.
data PromptStops {}

PromptStops is Fs {
  forward begin, write, list, list_with_stat, stat_path, prefetch
  forward mkdir, mkdir_above, rename, remove

  fn read(self, at: system.At, max_bytes: Int) -> Fs.read {
    answer = Fs.read(at, max_bytes)
    :ok(text) = answer else return answer
    :path(path) = at else return answer
    ["", "proc", pid, "task", _, "stat"] = path.display().split('/').list() else return answer
    if not is_paused(pid.to_int() else panic("it's a pid")) { return answer }
    :ok(text.replace(") R ", ") T ").replace(") S ", ") T "))
  }
}

fn obey_controller(edit job: Running, steps: Int) {
  was_paused = replace(edit job.is_paused, is_paused(job.task.pid))
  job.task.nice = niceness(job.task.pid, job.batch.nice)
  for edit worker in job.workers {
    // A job is always slowed as a whole, though a step may come as its workers follow their parent.
    crew = job.batch.crew
    as_started = crew.nice_under(job.task.nice, steps)
    worker.nice = if crew.adds.size > 1 { as_started } else { niceness(worker.pid, worker.nice) }
    expect worker.nice == as_started
    is_following = job.is_paused and not was_paused
    expect is_following or is_paused(worker.thread_of else worker.pid) == job.is_paused
  }
}

fn run_machine(edit machine: Machine) {
  while machine.is_busy() and tasks.sleep(step) is :woke {
    earlier = copy machine.jobs
    for edit job in machine.jobs { obey_controller(edit job, machine.steps) }
    machine.advance()
    for at, job in machine.jobs {
      if job.tasks() != earlier[at].tasks() and earlier[at].finished_after is none { publish(job) }
    }

    Fs.write_file("/proc/stat", machine.stat())
  }
}

fn put_autogroups(machine: Machine) {
  if machine.jobs.all(job => job.batch.autogroup == 0) { return }
  Fs.write_file("/proc/sys/kernel/sched_autogroup_enabled", "1\n")
  for job in machine.jobs {
    for task in job.tasks() {
      Fs.write_file("/proc/{task.pid}/autogroup", "/autogroup-{job.batch.autogroup} nice 0\n")
    }
  }
}

// Writes the machine's files, and returns what the jobs file would list.
fn boot(machine: Machine) -> List<Job> {
  for (path, text) in fake_proc.machine_files { Fs.write_file(path, text) }
  put_autogroups(machine)
  var listed = List<Job>()
  Fs.write_file("/proc/stat", machine.stat())
  for job in machine.jobs {
    publish(job)
    Process.live_pids.extend(job.tasks().map(task => task.pid))
    if not job.batch.is_listed { continue }
    name = job.batch.name
    due = Clock.now() + job.batch.due_in
    listed.push(Job {
      name,
      pid: job.task.pid,
      due,
      records: job.batch.records(),
      progress: "./{name}",
    })
  }

  listed
}

// These are the controller's options, and its alert is ./page. If it `is_in_step` with the machine,
// each look comes just after one of the machine's steps, so that shares are measured exactly.
pub data Options {
  margin: Duration = 10s,
  pause: Duration = 3.75s,
  floor: Nice? = none,
  looks_ahead: Bool = false,
  interval: Duration = 5s,
  report_every: Duration = 10m,
  has_alert: Bool = false,
  is_in_step: Bool = false,
}

// A round is only four of the machine's steps, so it has to be in step. There's a table in every
// round from the fifth, so that none is spared the checks.
pub const by_the_second = Options {
  margin: 2s,
  pause: 750ms,
  interval: 1s,
  report_every: 0s,
  is_in_step: true,
}

pub const looking_ahead = Options { ..by_the_second, looks_ahead: true }

fn control(listed: [Job], options: Options) -> Verdict {
  Options { margin, pause, floor, looks_ahead, interval, report_every, .. } = options
  rules = Rules { margin, pause, floor, looks_ahead }
  alert: Path? = if options.has_alert { "./page" } else { none }
  if options.is_in_step { _ = tasks.sleep(1ms) }
  run(listed, linux.process_table(), Schedule { interval, report_every }, rules, alert)
}

pub data Outcome { is_all_on_time: Bool, has_failed_alerts: Bool, jobs: List<Running>, log: Text }

// The night begins at 09:00:00.
pub fn run_night(take machine: Machine, options: Options = Options {}) -> Outcome {
  if options.is_in_step { sim.set_max_delay(0ms) }
  listed = boot(machine)
  (_, verdict) = tasks.all(
    () => run_machine(edit machine),
    () => with Fs = PromptStops {} {
      with Fs = SlowReads {}, Stdout = SlowPrints {} { control(listed, options) }
    },
  )
  Outcome {
    is_all_on_time: verdict.is_all_on_time,
    has_failed_alerts: verdict.has_failed_alerts,
    jobs: machine.jobs,
    log: Stdout.out.utf8_lossy(),
  }
}

pub fn batch(name: Str, work: Duration, due_in: Duration = 200s) -> Batch {
  Batch { name, work, due_in }
}

pub fn Outcome.late_jobs(self) -> List<Text> {
  @jobs
    .filter(job => (job.finished_after else forever) > job.batch.due_in)
    .map(job => copy job.batch.name)
}

// A row of a table. `finish` is in seconds from the start.
pub data Row { waits_for: Text, finish: Int, outlook: Text, at_this_share: Text }

pub fn seconds_at(time: Str) -> Int? {
  ["09", minutes, seconds] = time.split(':').list() else return none
  60 * (try minutes.to_int()) + (try seconds.to_int())
}

// Leaves out the rows with no forecast.
pub fn Outcome.rows(self, name: Str) -> List<Row> {
  @log.lines().filter(line => line.starts_with("  {name} ")).filter_map(line => {
    cells = line.split_text("  ").map(cell => cell.trim()).filter(cell => not cell.is_empty())
    Row {
      waits_for: cells[4],
      finish: try seconds_at(cells[7]),
      outlook: cells[9],
      at_this_share: cells.get(10) else "",
    }
  })
}
