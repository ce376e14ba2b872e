// Time that a job has only while others are paused isn't its to spare.
import ../fake_machine { Batch, Crew, Feed, Hardware, Machine }
import ../night { Options, batch, by_the_second, looking_ahead, run_night }
import ./setups { TensOfSeconds, with_south_under_script }

with night

// North is behind all night. While south is paused for it, east gets nearly half of the processor.
test "a job doesn't give away time that it has only while another is paused" {
  east_due = each(310s, 325s, 340s)
  south_due = each(440s, 500s, 560s)
  batches = [
    batch("north", 400s, 1m),
    batch("east", 100s, east_due),
    batch("south", 150s, south_due),
  ]
  outcome = run_night(Machine(batches), Options { margin: 2s, looks_ahead: true })
  expect outcome.late_jobs() == ["north"]
}

test "jobs that would be on time stay so, while another is paused beside them" {
  batches = [
    batch("north", 40s, 65s),
    batch("east", 25s, 85s),
    batch("south", 15s, 105s),
    batch("west", 15s, 85s),
  ]
  options = each(by_the_second, Options { ..by_the_second, floor: 10 }, looking_ahead)
  outcome = run_night(Machine(batches), options)
  expect outcome.log.contains("pausing south") and outcome.late_jobs() == ["north"]
}

// North is late unless east gives too, and east has nothing to spare until south has been paused.
test "a job gives the time that it has already gained from another's pauses" {
  batches = [batch("north", 15s, 32s), batch("east", 15s, 50s), batch("south", 15s, 200s)]
  expect run_night(Machine(batches), by_the_second).is_all_on_time
}

// South can only be lowered, and the other three can only be paused.
test "a job isn't lowered on time that it has only while others are paused" {
  others = [1, 2, 3].map(autogroup => Batch { ..batch("job{autogroup}", 80s, 450s), autogroup })
  machine = with_south_under_script([batch("north", 150s, 1s), batch("south", 40s, 325s)] + others)
  outcome = run_night(machine, Options { margin: 2s, floor: 10 })
  expect outcome.log.contains("pausing job1") and outcome.late_jobs() == ["north"]
}

// East sleeps for 20 s of each minute, so it's judged by its long-run share. Alone it takes 440 s.
test "a job with phases doesn't count on time that it once had while others were paused" {
  feed = Feed { period: 240, awake: 160 }
  east = Batch { ..batch("east", 60s, 472s), feed, crew: Crew { size: 1 } }
  others = ["a", "b", "c"].map(name => batch(name, 140s, 750s))
  machine = Machine([batch("north", 300s, 1s), east] + others)
  options = Options { margin: 20s, looks_ahead: each(true, false), is_in_step: true }
  outcome = run_night(machine, options)
  expect outcome.log.contains("pausing east") and outcome.late_jobs() == ["north"]
}

// A job has this many more tenths of the time that it takes with no controller.
type Leeway = Int where 1 <= it <= 6
data Giver { work: TensOfSeconds, leeway: Leeway, takes_turns: Bool, has_own_session: Bool }
type MoreGivers = List<Giver> where it.size <= 2

test "no job is made late, however many are slowed beside it and whenever that ends" (
  givers: [Giver; 3],
  more: MoreGivers,
  has_two_processors: Bool,
  has_floor: Bool,
  looks_ahead: Bool,
) {
  set_time_limit(120s)
  hardware = Hardware { processors: if has_two_processors { 2 } else { 1 } }
  drawn = more + givers
  var batches = List.filled_by(drawn.size, at => Batch {
    ..batch("job{at}", 10s + 10s * drawn[at].work),
    crew: if drawn[at].takes_turns { Crew { size: 2, turn: 3 } } else { Crew {} },
    autogroup: if drawn[at].has_own_session { at + 1 } else { 0 },
  })

  // North is behind all night, so each of the others gives until it's thought to have no more.
  crew = Crew { size: hardware.processors }
  batches.push(Batch { ..batch("north", 150s * crew.size, 1s), crew })
  alone = fake_machine.finishes_if_left_alone(batches, hardware)
  for at, giver in drawn { batches[at].due_in = alone[at] * (10 + giver.leeway) / 10 }

  options = Options { margin: 2s, floor: if has_floor { 9 } else { none }, looks_ahead }
  expect run_night(Machine(batches, hardware), options).late_jobs() == ["north"]
}
