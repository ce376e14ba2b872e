import ./samples { job, machine }

fn unfit(outlooks: [Outlook], percent_free: Int = 100) -> List<Text> {
  shortfalls(outlooks, machine(percent_free)).map(found => found.names.join("+"))
}

test "work fits if it can be done in the order of its deadlines" {
  expect unfit([job("b", 2h, 3h), job("a", 1h, 1h)]) == []
  expect unfit([]) == []
}

test "the first deadline that can't be met is named, with all that's due by then" {
  expect shortfalls([job("c", 1h, 9h), job("b", 2h, 150m), job("a", 1h, 2h)], machine())
    == [Shortfall { names: ["a", "b"], work: 3h, processors: 1.0, needs: 3h, until_due: 150m }]
  expect unfit([job("a", 1h, 90m), job("b", 1h, 90m), job("c", 1m, 90m)]) == ["a+b+c"]
}

test "other programs leave less room" {
  expect unfit([job("a", 1h, 90m)], percent_free: 50) == ["a"]
}

test "a job with one thread can't use two processors" {
  expect unfit([job("a", 2h, 90m, [0, 1])]) == ["a"]
}

test "jobs compete only for the processors that they may run on" {
  expect unfit([job("a", 1h, 1h, [0]), job("b", 1h, 1h, [1])]) == []
  expect unfit([job("a", 1h, 1h, [0]), job("b", 1h, 1h, [0]), job("c", 1m, 1h, [0, 1, 2])])
    == ["a+b"]
  expect unfit([1, 2, 3, 4].map(n => job("{n}", 1h, 1h, [n % 2, n % 2 + 1]))) == ["1+2+3+4"]
}

test "an overdue job doesn't make the others look hopeless" {
  expect unfit([job("a", 5h, -1s), job("b", 1h, 2h)]) == []
}

test "on one processor it agrees with running the jobs in every order" (
  a: (u8, u8),
  b: (u8, u8),
  c: (u8, u8),
) {
  jobs = [a, b, c].map(((work, due)) => job("j", 1m * Int(work), 1m * Int(due)))
  orders = [[0, 1, 2], [0, 2, 1], [1, 0, 2], [1, 2, 0], [2, 0, 1], [2, 1, 0]]
  fits = orders.any(order => {
    var clock = 0
    for at in order {
      clock += Int([a, b, c][at].0)
      if clock > Int([a, b, c][at].1) { return false }
    }

    true
  })

  expect unfit(jobs).is_empty() == fits
}
