// Slowing never makes a job late that would have been on time. lowering.tests has more of these.
import tasks
import unix { Process }
import ../fake_machine { Batch, Crew, Feed, Hardware, Machine, step }
import ../night { Options, batch, by_the_second, is_paused, run_night }
import ./setups { Autogroup, Few, Steps, TensOfSeconds }

with night

test "no job is made late for one that can't be on time" {
  batches = [batch("north", 60s, 12s), batch("east", 20s, 68s), batch("south", 30s, 112s)]
  outcome = run_night(Machine(batches), by_the_second)
  expect outcome.late_jobs() == ["north"] and not outcome.is_all_on_time
}

type Deadline = Int where 1 <= it <= 40
data District { work: TensOfSeconds, due: Deadline }

// With equal shares and no controller, a job runs beside each other one until either is done.
fn finish_if_left_alone(batch: Batch, batches: [Batch]) -> Duration {
  1s * batches.sum(other => min(other.work, batch.work).seconds())
}

test "no job that would have been on time is made late" (
  districts: [District; 3],
  has_floor: Bool,
) {
  set_time_limit(120s)
  batches = [0, 1, 2].map(at => {
    Batch { name: "job{at}", work: 10s * districts[at].work, due_in: 10s * districts[at].due }
  })

  outcome = run_night(Machine(batches), Options { floor: if has_floor { 9 } else { none } })
  for job in outcome.jobs {
    expect not is_paused(job.task.pid) and job.task.nice <= if has_floor { 9 } else { 0 }
    alone = finish_if_left_alone(job.batch, batches)

    // The machine works in steps, so each of the three jobs may end up to one step late.
    expect job.finished_after is some(time) and time <= max(job.batch.due_in, alone + step * 3)
  }
}

// A job is due after this part of the time that it takes with no controller.
table Urgency | percent: Int {
  behind      | 75
  relaxed     | 1000
  close       | 115
  roomy       | 240
  comfortable | 150
  hopeless    | 30
}

type Habit = busy | together(Few) | in_turns(Few) | fed(Few) | blocked
type CostPattern = steady | waves | falling

data Drawn {
  work: TensOfSeconds,
  urgency: Urgency,
  habit: Habit,
  costs: CostPattern,
  seconds_per_report: Steps?,
  confined_to: Few?,
}

fn Drawn.batch(self, name: Str) -> Batch {
  var batch = Batch {
    name,
    work: 20s + 10s * @work,
    due_in: forever,
    records_per_report: @seconds_per_report.map(seconds => seconds * 100) else 1,
    confined_to: @confined_to,
  }

  match @habit {
    :busy => {}
    :together(size) => batch.crew = Crew { size }
    :in_turns(size) => batch.crew = Crew { size, are_threads: true, turn: 3 }
    :fed(awake) => batch.feed = Feed { period: awake + 1, awake }
    :blocked => batch = Batch { ..batch, work: batch.work / 10, is_blocked: true }
  }

  batch.costs = match @costs {
    :steady => :steady
    :waves => :waves(30)
    :falling => :falling
  }

  batch
}

type Others = List<Drawn> where it.size <= 4

test "no job is made late, whatever the processors, workers, costs and reports" (
  first: Drawn,
  second: Drawn,
  others: Others,
  processors: Few,
  shares_by_thread: Bool,
  has_floor: Bool,
) {
  set_time_limit(120s)
  hardware = Hardware { processors, shares_by_thread }

  // The first job is behind and could use every processor, so that most nights have some slowing.
  drawn = others + [Drawn { ..first, urgency: :behind, habit: :together(processors) }, second]
  var batches = List.filled_by(drawn.size, at => drawn[at].batch("job{at}"))
  alone = fake_machine.finishes_if_left_alone(batches, hardware)
  for at, edit batch in batches { batch.due_in = alone[at] * drawn[at].urgency.percent / 100 }

  options = Options { floor: if has_floor { 9 } else { none } }
  outcome = run_night(Machine(batches, hardware), options)
  for at, job in outcome.jobs {
    expect not is_paused(job.task.pid) and job.task.nice <= (options.floor else 0)
    if alone[at] <= job.batch.due_in { expect not outcome.late_jobs().has(job.batch.name) }
  }
}

data Neighbor { drawn: Drawn, autogroup: Autogroup, is_listed: Bool }
type Neighbors = List<Neighbor> where 1 <= it.size <= 4

fn batches_of(neighbors: [Neighbor]) -> List<Batch> {
  List.filled_by(neighbors.size, at => {
    Neighbor { drawn, autogroup, is_listed } = neighbors[at]
    Batch { ..drawn.batch("job{at}"), autogroup, is_listed }
  })
}

test "looking ahead makes no job late, whatever the processors, groups and other programs" (
  first: Drawn,
  longest: Drawn,
  others: Neighbors,
  processors: Few,
  shares_by_thread: Bool,
  has_floor: Bool,
) {
  set_time_limit(120s)
  hardware = Hardware { processors, shares_by_thread }

  // One job is behind, and another is long enough to look late until the rest have ended.
  drawn = [
    Drawn { ..first, urgency: :behind, habit: :together(processors) },
    Drawn { ..longest, work: 8, urgency: :close },
  ]
  neighbors = others + drawn.map(each => Neighbor { drawn: each, autogroup: 0, is_listed: true })
  var batches = batches_of(neighbors)
  alone = fake_machine.finishes_if_left_alone(batches, hardware)
  for at, edit each in batches {
    each.due_in = alone[at] * neighbors[at].drawn.urgency.percent / 100
  }

  options = Options { margin: 2s, floor: if has_floor { 9 } else { none }, looks_ahead: true }

  late = run_night(Machine(batches, hardware), options).late_jobs()
  for at, job in batches {
    if job.is_listed and alone[at] <= job.due_in { expect not late.has(job.name) }
  }
}

// No forecast can tell that south's later records will cost three times as much. At half of a
// processor, they take 100 s longer than the earlier ones suggest.
fn with_rising_costs(due_in: Duration) -> List<Batch> {
  [batch("north", 400s, 1m), Batch { name: "south", work: 100s, due_in, costs: :rising }]
}

test "pauses don't make a job late if its records get dearer by no more than the margin" {
  due_in = each(260s, 350s, 500s)
  outcome = run_night(Machine(with_rising_costs(due_in)), Options { margin: 100s })
  expect outcome.log.contains("pausing south")
  expect not outcome.late_jobs().has("south")
}

test "a job whose records got dearer isn't then paused on their old cost until it's late" {
  // South's cost rises after about 200 s, when it needs 150 s more.
  outcome = run_night(Machine([
    batch("north", 500s, 1m),
    Batch { name: "south", work: 100s, due_in: 500s, costs: :rising },
  ]))
  expect not outcome.late_jobs().has("south")
}

test "a job whose forecast turns late is warned of, and is slowed no more" {
  (outcome, _) = tasks.all(
    () => run_night(Machine(with_rising_costs(260s)), Options { floor: each(none, 19) }),
    () => {
      while not Stdout.out.contains("warning: south is forecast to be") { _ = tasks.sleep(1s) }
      (signals, calls) = (Process.sent_signals.size, Exec.calls.size)
      _ = tasks.sleep(10m)
      expect 0 < signals == Process.sent_signals.size and Exec.calls.size == calls
    },
  )
  expect outcome.jobs[1].finished_after is not none and not is_paused(101)
}
