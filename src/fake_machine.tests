// A simulated machine, whose jobs share its processors. It uses no port, so a night can also be run
// on it with no controller, for comparison.
import ./fake_proc { FakeTask }
import ./meter

pub const step = 250ms

// Workers that do a job's work while its first thread sleeps. They all work at once, unless each
// has a `turn` of so many steps. They're started with nice, which `adds` the first of those. If
// there are several, they're started anew every ten seconds, with each in turn.
pub data Crew {
  size: Size = 0,
  are_threads: Bool = false,
  turn: Int? = none,
  adds: List<Int> = [0],
}

pub fn Crew.nice_under(self, parent: Int, steps: Int) -> Int {
  min(parent + @adds[steps / 40 % @adds.size], 19)
}

// Readings arrive once in a `period` of so many steps, and keep a job `awake` for some of them.
pub data Feed { period: Int = 1, awake: Int = 1 }

// In `waves`, a stretch of records costs half of the average, and the next one three times that.
// If they're `falling`, the first half of all the records are the dear ones, and if `rising`, the
// second.
pub type Costs = steady | waves(records: Int) | falling | rising

// A job whose records take 10 ms on average. One that `is_blocked` mostly waits for a slow disk. It
// may be `confined_to` that many of the first processors, and `kept_off` the first few of those.
// Each `autogroup` has the same weight on a processor, however many jobs it has. One with a `stall`
// spends that much more processor time on its middle record, and `wrap_up` after its last.
pub data Batch {
  name: Text,
  work: Duration,
  due_in: Duration,
  is_blocked: Bool = false,
  crew: Crew = Crew {},
  feed: Feed = Feed {},
  costs: Costs = :steady,
  records_per_report: Int = 1,
  confined_to: Int? = none,
  kept_off: Int = 0,
  autogroup: Int = 0,
  nice: Int = 0,
  is_listed: Bool = true,
  has_progress_file: Bool = true,
  stall: Duration = 0s,
  wrap_up: Duration = 0s,
}

pub fn Batch.records(self) -> Int { @work / 10ms }

fn Batch.reported_after(self, ran: Duration) -> Int {
  if ran >= @work { return @records() }
  done = match @costs {
    :steady => ran / 10ms
    :waves(records) => done_in_stretches(ran, records, 5ms, 15ms)
    :falling => done_in_stretches(ran, @records() / 2, 15ms, 5ms)
    :rising => done_in_stretches(ran, @records() / 2, 5ms, 15ms)
  }

  done - done % @records_per_report
}

fn done_in_stretches(ran: Duration, records: Int, first: Duration, second: Duration) -> Int {
  both = (first + second) * records
  in_first = min(ran % both, first * records)
  ran / both * 2 * records + in_first / first + (ran % both - in_first) / second
}

// `task` has the processor time of the job as a whole. `lowest_priority` is the largest niceness
// that it has worked at.
pub data Running {
  batch: Batch,
  task: FakeTask,
  workers: List<FakeTask>,
  is_paused: Bool = false,
  lowest_priority: Int = -20,
  finished_after: Duration? = none,
}

fn Running.new(batch: Batch, pid: Int, processors: Int) -> Running {
  allowed = min(batch.confined_to else processors, processors)
  kept_off = batch.kept_off
  thread_of = if batch.crew.are_threads { pid } else { none }
  task = FakeTask { pid, nice: batch.nice, allowed, kept_off }
  nice = batch.crew.nice_under(batch.nice, 0)
  workers = List.filled_by(batch.crew.size, at => {
    FakeTask { ..task, pid: pid * 1000 + at, parent: pid, thread_of, state: "S", nice }
  })

  Running { batch, task, workers }
}

// What /proc shows of the job.
pub fn Running.tasks(self) -> List<FakeTask> {
  if @workers.is_empty() or @finished_after is not none { return [@task] + @workers }
  [FakeTask { ..@task, state: "S", ran: 0s, waited: 0s }] + @workers
}

pub fn Running.reported(self) -> Int {
  @batch.reported_after(max(min(@task.ran, @batch.work / 2), @task.ran - @batch.stall))
}

fn Running.threads_awake(self, steps: Int) -> Int {
  is_awake = @task.state == "R"
    and not @is_paused
    and (not @batch.is_blocked or steps % 10 == 0)
    and steps % @batch.feed.period < @batch.feed.awake
  if not is_awake { 0 } else if @batch.crew.turn is none { max(@batch.crew.size, 1) } else { 1 }
}

// The processor time that a job gets in one step, and where.
data Share { time: Duration = 0s, cpus: List<Int> = [] }

// Divides the job's share among the workers that are awake.
fn Running.run(edit self, share: Share, steps: Int) {
  awake = @threads_awake(steps)
  for edit worker in @workers { worker.state = "S" }
  if awake == 0 { return }
  if @workers.is_empty() {
    run_task(edit @task, share.time, share.cpus[0])
  } else {
    @task.ran += share.time
  }

  crew = @batch.crew
  for at, edit worker in @workers {
    if crew.turn is some(turn) and steps / turn % crew.size != at { continue }
    @lowest_priority = max(@lowest_priority, worker.nice)
    run_task(edit worker, share.time / awake, share.cpus[at % share.cpus.size])
  }

  if @task.ran >= @batch.work + @batch.stall + @batch.wrap_up {
    @task.state = "Z"
    @finished_after = step * steps
  }
}

fn run_task(edit task: FakeTask, ran: Duration, cpu: Int) {
  task.state = "R"
  task.ran += ran
  task.waited += step - ran
  task.processor = cpu
}

// Each job has the same weight at the same priority, unless the machine `shares_by_thread`. If it
// `has_queues`, each thread is on just one processor at a time, as on Linux, so shares are uneven.
pub data Hardware { processors: Size = 1, shares_by_thread: Bool = false, has_queues: Bool = false }

pub data Machine { hardware: Hardware, jobs: List<Running>, idle: List<Duration>, steps: Int = 0 }

// The jobs' pids count up from 100.
pub fn Machine.new(batches: [Batch], hardware: Hardware = Hardware {}) -> Machine {
  jobs = List.filled_by(batches.size, at => Running.new(batches[at], 100 + at, hardware.processors))
  Machine { hardware, jobs, idle: List.filled(hardware.processors, 0s) }
}

pub fn Machine.is_busy(self) -> Bool { @jobs.any(job => job.finished_after is none) }

fn Machine.thread_weight(self, at: Int) -> F64 {
  F64(0.8).powi(@jobs[at].workers.first()?.nice else @jobs[at].task.nice)
}

fn Machine.weight(self, at: Int) -> F64 {
  threads = if @hardware.shares_by_thread { @jobs[at].threads_awake(@steps) } else { 1 }
  F64(threads) * @thread_weight(at)
}

fn Machine.weight_among(self, at: Int, rivals: [Int]) -> F64 {
  group = rivals.filter(other => @jobs[other].batch.autogroup == @jobs[at].batch.autogroup)
  if group == rivals { @weight(at) } else { @weight(at) / group.sum(other => @weight(other)) }
}

// Shares out a step of one processor by weight, and returns the time that no job could use.
fn Machine.share_out(self, cpu: Int, edit shares: List<Share>) -> Duration {
  wanted = @jobs.map(job => if job.task.kept_off <= cpu < job.task.allowed {
    step * job.threads_awake(@steps)
  } else {
    0s
  })

  var left = step
  while left >= 1ms {
    rivals = List.filled_by(@jobs.size, at => at).filter(at => shares[at].time < wanted[at])
    if rivals.is_empty() { break }
    offered = left.float_seconds()
    weights = rivals.sum(at => @weight_among(at, rivals))
    for at in rivals {
      time = min(
        meter.time_for(offered * @weight_among(at, rivals), weights),
        wanted[at] - shares[at].time,
      )
      shares[at].time += time
      shares[at].cpus.push_unique(cpu)
      left -= time
    }
  }

  max(left, 0s)
}

// Returns the job of each thread in each processor's queue. Threads that are confined come first,
// and then the heaviest, and each joins the lightest queue that it may.
fn Machine.queues(self) -> List<List<Int>> {
  var queues = List.filled(@idle.size, List<Int>())
  in_order = List
    .filled_by(@jobs.size, at => at)
    .sorted_by(at => (@jobs[at].task.allowed - @jobs[at].task.kept_off, -@thread_weight(at)))
  for at in in_order {
    FakeTask { kept_off, allowed, .. } = @jobs[at].task
    for _ in 0..@jobs[at].threads_awake(@steps) {
      loads = queues[kept_off..allowed].map(queue => queue.sum(job => @thread_weight(job)))
      queues[kept_off + (loads.find_min_by(load => load) else panic("it has a processor"))].push(at)
    }
  }

  queues
}

fn Machine.run_queues(edit self, edit shares: List<Share>) {
  queues = @queues()
  for cpu, queue in queues {
    if queue.is_empty() { @idle[cpu] += step }
    load = queue.sum(at => @thread_weight(at))
    for at in queue {
      shares[at].time += meter.time_for(step.float_seconds() * @thread_weight(at), load)
      shares[at].cpus.push(cpu)
    }
  }
}

pub fn Machine.advance(edit self) {
  @steps += 1
  var shares = List.filled(@jobs.size, Share {})

  if @hardware.has_queues {
    @run_queues(edit shares)
  } else {
    // The jobs that may use the later processors leave the first ones to those that can't.
    for cpu in reverse 0..@idle.size {
      unused = @share_out(cpu, edit shares)
      @idle[cpu] += unused
    }
  }

  for at, edit job in @jobs { job.run(shares[at], @steps) }
}

// The text of /proc/stat.
pub fn Machine.stat(self) -> Text {
  var text = ""
  for cpu, idle in @idle { text.add("cpu{cpu} 0 0 0 {idle / 10ms} 0\n") }
  text
}

pub fn finishes_if_left_alone(batches: [Batch], hardware: Hardware) -> List<Duration> {
  var machine = Machine.new(batches, hardware)
  while machine.is_busy() { machine.advance() }
  machine.jobs.filter_map(job => job.finished_after)
}

test "a thread uses one processor at most, and only one that it may run on" {
  single = Batch { name: "single", work: 10s, due_in: 1h }
  crew = Batch { ..single, crew: Crew { size: 4 } }
  confined = Batch { ..crew, confined_to: 1 }
  two = Hardware { processors: 2 }
  expect finishes_if_left_alone([single], two) == [10s]
  expect finishes_if_left_alone([crew], two) == [5s]
  expect finishes_if_left_alone([confined, confined, single], two) == [20s, 20s, 10s]
  expect finishes_if_left_alone([crew, single], Hardware { shares_by_thread: true }) == [12.5s, 20s]
}

test "with queues, one of three equal jobs has a processor to itself, until it's the lightest" {
  job = Batch { name: "job", work: 10s, due_in: 1h }
  two = Hardware { processors: 2, has_queues: true }
  expect finishes_if_left_alone([job, job, job], two) == [15s, 10s, 15s]
  expect finishes_if_left_alone([job, Batch { ..job, nice: 1 }, job], two)[2] == 10s
}

test "a processor is shared among autogroups first" {
  north = Batch { name: "north", work: 5s, due_in: 1h }
  others = [Batch { ..north, work: 40s }, Batch { ..north, work: 30s, autogroup: 1 }]
  expect finishes_if_left_alone([north] + others, Hardware {}) == [20s, 75s, 60s]
}

test "a job reports the records that its time has paid for" {
  batch = Batch { name: "north", work: 10s, due_in: 1h }
  expect Batch { ..batch, costs: :waves(100) }.reported_after(2.65s) == 310
  expect Batch { ..batch, costs: :falling }.reported_after(8s) == 600
  expect Batch { ..batch, costs: :rising }.reported_after(4s) == 600
  expect Batch { ..batch, records_per_report: 300 }.reported_after(8s) == 600
}
