import ./samples { job, machine }
import ./usage

const pausing = Rules { margin: 10m, pause: 3s }

fn orders(jobs: [Outlook], rules: Rules = pausing) -> List<Text> {
  var described = List<Text>()
  for at, given in plan(jobs, rules, machine()) {
    order = given else continue
    described.push("{order.action} {jobs[at].name} for {jobs[order.helps].name}")
  }

  described
}

// At half a processor it needs two hours.
fn behind(cpus: [Int] = [0]) -> Outlook { job("north", 1h, 90m, cpus) }
fn relaxed(cpus: [Int] = [0]) -> Outlook { job("south", 1h, 8h, cpus) }

test "a job with time to spare is paused for one that's behind" {
  expect orders([behind(), relaxed()]) == ["pause south for north"]
  expect orders([]) == [] and orders([behind()]) == []
}

test "a job is behind once it's inside the margin" {
  expect orders([job("north", 1h, 130m), relaxed()]) == []
  expect orders([job("north", 1h, 130m - 1us), relaxed()]) == ["pause south for north"]
  expect orders([job("north", 1h, -1h), relaxed()]) == ["pause south for north"]
}

test "a job is paused only if it can spare the whole pause" {
  expect orders([behind(), job("south", 1h, 130m + 3s)]) == ["pause south for north"]
  expect orders([behind(), job("south", 1h, each(130m + 2s, 119m, -1h))]) == []
  expect orders([behind(), Outlook { ..relaxed(), forecast: none }]) == []
}

test "a job that waits on something else slows nobody" {
  var blocked = behind()
  bottleneck = each(usage.Bottleneck.elsewhere, :own_speed)
  if each(true, false) {
    blocked.pace.bottleneck = bottleneck
  } else {
    blocked.latest_bottleneck = bottleneck
  }

  expect orders([blocked, relaxed()]) == []
}

test "a job isn't paused if that would free nothing that the other can use" {
  expect orders([behind([0]), relaxed([1]), job("east", 1h, 2h, [0])]) == []

  // There are processors to spare, so north must be held back by a quota.
  expect orders([behind([0, 1]), relaxed([0, 1])]) == []
  var idle = relaxed()
  idle.pace.demand = 0.01
  expect orders([behind(), idle, job("east", 1h, 2h)]) == []
}

test "no more jobs are paused than it takes, and those with the most to spare come first" {
  cpus = [0, 1, 2]
  others = [5, 8, 6, 7].map(hours => job("due{hours}", 1h, 1h * hours, cpus))
  expect orders(others + [behind(cpus)]) == ["pause due8 for north", "pause due7 for north"]
}

test "a job that can't be paused is passed over for another" {
  cpus = [0, 1]
  locked = Outlook { ..relaxed(cpus), can_pause: false }
  expect orders([behind(cpus), locked, job("east", 1h, 5h, cpus)]) == ["pause east for north"]
  expect orders([behind(), relaxed()], Rules { ..pausing, pause: 0s }) == []
}

const lowering = Rules { ..pausing, floor: 7 }

fn long_behind() -> Outlook { Outlook { ..behind(), rounds_behind: 5 } }

fn action_at(nice: Nice) -> Action? {
  plan([long_behind(), Outlook { ..relaxed(), nice }], lowering, machine())[1]?.action
}

test action_at {
  -20 => :lower(-17)
  0   => :lower(3)
  6   => :lower(7)
  7   => :pause
  19  => :pause
}

fn action_if_workers_add(added_nice: Size, floor: Nice) -> Action? {
  giver = Outlook { ..relaxed(), added_nice }
  plan([long_behind(), giver], Rules { ..lowering, floor }, machine())[1]?.action
}

test action_if_workers_add {
  10, 9  => :pause
  10, 10 => :pause
  10, 12 => :lower(2)
  10, 15 => :lower(3)
  19, 19 => :lower(3)
}

test "a priority is lowered only with a floor, and only once pauses have had their chance" {
  expect orders([long_behind(), relaxed()]) == ["pause south for north"]
  expect orders([Outlook { ..behind(), rounds_behind: 4 }, relaxed()], lowering)
    == ["pause south for north"]
}

test "a priority is lowered only if the job would be on time at half its speed" {
  expect orders([long_behind(), job("south", 1h, 250m)], lowering) == ["lower(3) south for north"]
  expect orders([long_behind(), job("south", 1h, 249m)], lowering) == ["pause south for north"]
}

// At nice 3 it could have an hour's work outweighed 1.95 times, which adds 57 minutes.
test "where threads can be moved, it also has to be on time with one more rival" {
  (until_due, action) = each((308m, "lower(3)"), (307m, "pause"))
  south = Outlook { ..job("south", 1h, until_due), rival_nice: 0 }
  expect orders([long_behind(), south], lowering) == ["{action} south for north"]
}

test "a job may be paused on a forecast that looks ahead, but is lowered only on one with no gain" {
  (plain, action) = each((1h, "lower(3)"), (61m, "pause"), (3h, "pause"))
  south = Outlook { ..job("south", 10m, 250m), without_gain: job("south", plain, 250m).forecast }
  expect orders([long_behind(), south], lowering) == ["{action} south for north"]
}

test "a priority isn't lowered on a young forecast, or where it wouldn't count" {
  var giver = relaxed()
  if each(true, false) {
    giver.place.groups = Set.of([:session("/another")])
  } else if edit giver.forecast is some(forecast) {
    forecast.is_settled = false
  }

  expect orders([long_behind(), giver], lowering) == ["pause south for north"]
}

// The claim that help is given uses this too, so it can't catch a slip here.
test thousandths {
  0.0    => 0
  0.1    => 100
  0.9996 => 1000
  256.0  => 256_000
}

test "each job that's behind is helped on its own processors" {
  west = job("west", 1h, 80m, [1])
  expect orders([behind([0]), relaxed([0]), west, job("east", 1h, 9h, [1])])
    == ["pause south for north", "pause east for west"]
}
