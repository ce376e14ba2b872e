import ./samples { job, machine }

fn unfit(outlooks: [Outlook], percent_free: Int = 100) -> List<Text> {
  shortfalls(outlooks, machine(percent_free)).map(found => found.names.join("+"))
}

test "work fits if it can be done in the order of its deadlines" {
  expect unfit([job("b", 2h, 3h), job("a", 1h, 1h)]) == []
  expect unfit([]) == []
}

test "the first deadline that can't be met is named, with all that's due by then" {
  expect shortfalls([job("c", 1h, 9h), job("b", 2h, 150m), job("a", 1h, 2h)], machine())
    == [Shortfall { names: ["a", "b"], work: 3h, processors: 1.0, needs: 3h, until_due: 150m }]
  expect unfit([job("a", 1h, 90m), job("b", 1h, 90m), job("c", 1m, 90m)]) == ["a+b+c"]
}

test "other programs leave less room" {
  expect unfit([job("a", 1h, 90m)], percent_free: 50) == ["a"]
}

test "a job with one thread can't use two processors" {
  expect unfit([job("a", 2h, 90m, [0, 1])]) == ["a"]
}

test "jobs compete only for the processors that they may run on" {
  expect unfit([job("a", 1h, 1h, [0]), job("b", 1h, 1h, [1])]) == []
  expect unfit([job("a", 1h, 1h, [0]), job("b", 1h, 1h, [0]), job("c", 1m, 1h, [0, 1, 2])])
    == ["a+b"]
  expect unfit([1, 2, 3, 4].map(n => job("{n}", 1h, 1h, [n % 2, n % 2 + 1]))) == ["1+2+3+4"]
}

test "an overdue job doesn't make the others look hopeless" {
  expect unfit([job("a", 5h, -1s), job("b", 1h, 2h)]) == []
}

test "on one processor it agrees with running the jobs in every order" (
  a: (u8, u8),
  b: (u8, u8),
  c: (u8, u8),
) {
  jobs = [a, b, c].map(((work, due)) => job("j", 1m * Int(work), 1m * Int(due)))
  orders = [[0, 1, 2], [0, 2, 1], [1, 0, 2], [1, 2, 0], [2, 0, 1], [2, 1, 0]]
  fits = orders.any(order => {
    var clock = 0
    for at in order {
      clock += Int([a, b, c][at].0)
      if clock > Int([a, b, c][at].1) { return false }
    }

    true
  })

  expect unfit(jobs).is_empty() == fits
}

test "jobs whose processors overlap are added up, though another has room elsewhere" {
  left = ["a", "b"].map(name => job(name, 50m, 1h, [0, 1]))
  right = ["c", "d"].map(name => job(name, 50m, 1h, [1, 2]))
  expect unfit(left + right + [job("e", 1m, 1h, [3])]) == ["a+b+c+d"]
}

test "a later job counts for the work that it can't leave until after the deadline" {
  early = ["a", "b"].map(name => job(name, 1h, 1h, [0, 1]))
  expect shortfalls(early + [job("c", 90m, 2h, [0, 1])], machine()) == [
    Shortfall { names: ["a", "b", "c"], work: 150m, processors: 2.0, needs: 75m, until_due: 1h },
  ]
  expect unfit(early + [job("c", 1h, 2h, [0, 1])]) == []
}

test "a later job that can't finish anyway doesn't make the others look hopeless" {
  early = ["a", "b"].map(name => job(name, 1h, 1h, [0, 1]))
  expect unfit(early + [job("c", 5h, 4h, [0, 1])]) == ["c"]
}

test "each processor's shortfall is found" {
  expect unfit([0, 1, 2, 3].map(n => job("{n}", 1h, 90m, [n / 2]))) == ["0+1", "2+3", "0+1+2+3"]
}

type Hours = Int where 1 <= it <= 5
type Few = Int where 1 <= it <= 4

// With all its threads running, it would finish after `hours`, with `spare` more before it's due.
data Drawn { threads: Few, hours: Hours, spare: Few?, first_cpu: Few, cpus: Few }

fn Drawn.due(self) -> Int { @hours + (@spare else 0) }
fn Drawn.width(self) -> Int { min(@threads, @cpus) }
fn Drawn.allowed(self) -> List<Int> { List.filled_by(@cpus, at => (@first_cpu + at) % 4) }

fn is_warned_of(drawn: [Drawn]) -> Bool {
  outlooks = drawn.map(one => {
    var outlook = job("j", 1h * one.hours * one.width(), 1h * one.due(), one.allowed())
    outlook.pace.demand = F64(one.width())
    outlook
  })

  not unfit(outlooks).is_empty()
}

fn groups_of(drawn: [Drawn]) -> List<List<Drawn>> {
  var groups: List<List<Drawn>> = [[]]
  for one in drawn { groups += groups.map(group => group + [one]) }
  groups
}

fn processors_of(group: [Drawn]) -> Int { Set.of(group.flat_map(one => one.allowed())).size }

// By the max-flow min-cut theorem, there's a schedule unless some group of jobs has more work than
// it could do with the machine to itself.
fn has_schedule(drawn: [Drawn]) -> Bool {
  groups_of(drawn).all(group => {
    var possible = 0
    for hour in 0..9 {
      possible += most_at_once(group.filter(one => hour < one.due()))
    }

    group.sum(one => one.hours * one.width()) <= possible
  })
}

fn most_at_once(group: [Drawn]) -> Int {
  crowded_out = groups_of(group).map(part => part.sum(one => one.width()) - processors_of(part))
  group.sum(one => one.width()) - (crowded_out.max() else panic("there's an empty group"))
}

test "on several shared processors, it warns just when there's no schedule" (
  drawn: [Drawn; 4],
  jobs: Few,
  cpus: Few,
) {
  sharing = drawn[..jobs].map(one => Drawn { ..one, first_cpu: 4, cpus })
  expect is_warned_of(sharing) == not has_schedule(sharing)
}

test "wherever jobs may run, each overloaded group is found, and no warning is false" (
  drawn: [Drawn; 4],
  jobs: Few,
) {
  is_overloaded = groups_of(drawn[..jobs]).any(group => {
    last = group.map(one => one.due()).max() else return false
    group.sum(one => one.hours * one.width()) > last * processors_of(group)
  })

  if is_overloaded { expect is_warned_of(drawn[..jobs]) }
  if has_schedule(drawn[..jobs]) { expect not is_warned_of(drawn[..jobs]) }
}

test "sets of processors with a great many unions don't keep it busy" {
  expect unfit(List.filled_by(64, n => job("{n}", 1s, 1h, [0, n + 1]))) == []
}

test "an early deadline that's just missed doesn't hide a later one that's hours short" {
  expect unfit([job("a", 61m, 1h), job("b", 4h, 5h), job("c", 4h, 5h), job("d", 1h, 20h)])
    == ["a", "a+b+c"]
}

test "on one processor, each job that's late in the order of the deadlines is named" (
  drawn: [(u8, u8); 4],
) {
  jobs = List.filled_by(4, at => job("{at}", 1m * Int(drawn[at].0), 2m * Int(drawn[at].1)))
  named = shortfalls(jobs, machine()).flat_map(found => found.names)
  var clock = 0s
  for one in jobs.sorted_by(one => one.until_due) {
    clock += one.forecast?.work else panic("it has a forecast")
    if clock > one.until_due { expect named.has(one.name) }
  }
}
