// When a priority is lowered, and how far.
import exec { Script }
import tasks
import ../fake_machine { Batch, Crew, Feed, Hardware, Machine, step }
import ../night { Options, batch, by_the_second, run_night }
import ../proc { Nice }
import ./setups { Few }

with night

test "priorities alone bring in a late job, a step at a time, down to the floor" {
  north = batch("north", 200s, 5m)
  south = batch("south", 100s, 1h)
  outcome = run_night(Machine([north, south]), Options { margin: 1m, pause: 0s, floor: 7 })
  expect outcome.is_all_on_time
  expect Exec.calls.map(words => words[1..].join(" "))
    == ["--priority 3 --pid 101", "--priority 6 --pid 101", "--priority 7 --pid 101"]
  expect outcome.log.contains("lowered south to nice 7, to help north")
}

test "no priority is lowered where pauses are enough" {
  north = batch("north", 100s, 200s)
  south = batch("south", 150s, 1h)
  outcome = run_night(Machine([north, south]), Options { floor: 19 })
  expect outcome.is_all_on_time and outcome.jobs[1].task.nice == 0
}

test "no priority is lowered for a job that never needs help for five rounds in a row" {
  // It sleeps for one round in four.
  north = Batch { name: "north", work: 60s, due_in: 1m, feed: Feed { period: 80, awake: 60 } }
  south = batch("south", 90s, 9h)
  outcome = run_night(Machine([north, south]), Options { floor: 9 })
  expect outcome.log.contains("pausing south") and outcome.jobs[1].task.nice == 0
}

test "a job is measured for five rounds before it's lowered again, however many are behind" {
  behind = ["north", "west"].map(name => batch(name, 60s, 1m))
  south = batch("south", 60s, 9h)
  _ = tasks.all(
    () => run_night(Machine(behind + [south]), Options { pause: 0s, floor: 9 }),
    () => for calls in 1..=2 {
      while Exec.calls.size < calls { _ = tasks.sleep(step) }
      _ = tasks.sleep(24s)
      expect Exec.calls.size == calls
      _ = tasks.sleep(2s)
      expect Exec.calls.size == calls + 1
    },
  )
}

test "a job whose priority can't be lowered is still paused" {
  Exec.scripts.clear()
  Exec.register("/proc/self/exe", Script { steps: [:sleep(1h)] })
  north = batch("north", 100s, 130s)
  south = batch("south", 100s, 1h)
  outcome = run_night(Machine([north, south]), Options { margin: 15s, floor: 19 })
  expect outcome.is_all_on_time and outcome.log.count("priority of south can't be lowered") == 1
}

type Added = Int where 0 <= it <= 12

test "workers are lowered to the floor and no further, however much their job adds" (
  at_first: Nice,
  floor: Nice,
  added: Added,
  added_in_turn: Added?,
  are_threads: Bool,
) {
  set_time_limit(120s)
  var crew = Crew { size: 2, are_threads, adds: [added] }
  if added_in_turn is some(other) { crew.adds.push(other) }

  // North and west crowd each other all night, and south has all the time that it could need.
  north = Batch { ..batch("north", 250s, 1s), nice: min(at_first + added, 19) }
  south = Batch { ..batch("south", 150s, 100_000h), nice: at_first, crew }
  batches = [north, south, Batch { ..north, name: "west" }]
  lowest = run_night(Machine(batches), Options { pause: 0s, floor }).jobs[1].lowest_priority
  expect lowest == max(floor, min(at_first + max(added, added_in_turn else 0), 19))
}

test "on four processors, a job is lowered only as far as it can afford" {
  (due_in, is_lowered_early) = each((95s, false), (108s, false), (1h, true))
  var batches = [0, 1, 2, 3].map(at => batch("job{at}", 150s, 165s))
  batches.insert(1, batch("south", 40s, due_in))
  machine = Machine(batches, Hardware { processors: 4, has_queues: true })
  options = Options { ..by_the_second, pause: 0s, floor: 10, report_every: 1h }
  outcome = run_night(machine, options)
  expect not outcome.late_jobs().has("south")
  expect outcome.log.lines().any(line => line.contains("lowered south") and line < "09:00:10")
    == is_lowered_early
}

// South is due after this part of the time that it takes with no controller.
table Room | percent: Int {
  twice    | 220
  more     | 250
  thrice   | 300
  ample    | 450
  vast     | 800
}

table Standing | nice: Int {
  usual        | 0
  favored      | -5
  modest       | 5
}

// A program that isn't listed is at nice 0.
data Rival { standing: Standing, is_listed: Bool }
type Extra = Int where 0 <= it <= 2

// North and the rivals are behind all night, so south is lowered for as long as it seems able to
// afford that. Its `place` among them settles whether it has a processor to itself at first.
test "lowering makes no job late, wherever Linux then moves it" (
  processors: Few,
  rivals: [Rival; 5],
  extra: Extra,
  own: Standing,
  workers: Extra,
  is_started_with_nice: Bool,
  is_pinned: Bool,
  place: u8,
  room: Room,
) {
  set_time_limit(120s)
  hardware = Hardware { processors, has_queues: true }
  var batches: List<Batch> = [Batch { ..batch("north", 150s, 1s), nice: own.nice }]
  for at, rival in rivals[..processors - 1 + extra] {
    nice = if rival.is_listed { rival.standing.nice } else { 0 }
    batches.push(Batch { ..batch("job{at}", 150s, 1s), nice, is_listed: rival.is_listed })
  }

  at = place % (batches.size + 1)
  confined_to = if is_pinned { 1 } else { none }
  batches.insert(at, Batch {
    ..batch("south", 50s),
    crew: Crew { size: workers, adds: [if is_started_with_nice { 4 } else { 0 }] },
    confined_to,
    nice: own.nice,
  })

  alone = fake_machine.finishes_if_left_alone(batches, hardware)
  batches[at].due_in = alone[at] * room.percent / 100

  options = Options { ..by_the_second, margin: 1s, pause: 0s, floor: 19, report_every: 1h }
  outcome = run_night(Machine(batches, hardware), options)
  expect not outcome.late_jobs().has("south")
}
