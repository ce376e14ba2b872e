fn idle(first: Duration, second: Duration) -> Map<Int, Duration> {
  Map.of_pairs([(0, first), (1, second)])
}

test "the jobs can have what they used and what was idle" {
  var capacity = Capacity.new(idle(100s, 100s))
  capacity.add_round(4s, idle(100s, 101s), [Use { allowed: Set.of([0]), ran: 2s }])
  expect capacity.of(Set.of([0])) == 0.5 and capacity.of(Set.of([1])) == 0.25
  expect capacity.of(Set.of([0, 1])) == 0.75
}

test "other programs count once they've been busy for five rounds" {
  var capacity = Capacity.new(idle(0s, 0s))
  for _ in 0..5 {
    capacity.add_round(4s, idle(4s, 4s), [])
    expect capacity.of(Set.of([0, 1])) == 2.0
  }

  capacity.add_round(4s, idle(4s, 4s), [])
  expect capacity.of(Set.of([0, 1])) == 0.0
}

test "a job's time elsewhere never makes these processors more than they are" {
  var capacity = Capacity.new(idle(0s, 0s))
  capacity.add_round(4s, idle(0s, 0s), [Use { allowed: Set.of([0, 1]), ran: 8s }])
  expect capacity.of(Set.of([0])) == 1.0
}

fn newcomers_among(jobs: [(List<Int>, Nice)], others_take: Duration = 0s) -> List<Nice?> {
  var capacity = Capacity.new(idle(0s, 0s))
  job_uses = jobs.map(((cpus, nice)) => Use { allowed: Set.of(cpus), ran: 0s, nice })
  capacity.add_round(4s, idle(4s - others_take, 4s), job_uses)
  capacity.newcomers()
}

test "a thread can be moved in beside a job's only where some job may use several processors" {
  expect newcomers_among([([0], 0), ([0], 5), ([1], 0)], others_take: 4s) == [none, none, none]
  expect newcomers_among([([0], 7), ([0, 1], 5), ([1], 2)]) == [5, 2, 2]
}

test "other programs count as nice 0 once they use half of a processor" {
  expect newcomers_among([([0, 1], 10)], others_take: 1s) == [10]
  expect newcomers_among([([0, 1], 10)], others_take: 2s) == [0]
  expect newcomers_among([([0, 1], -5)], others_take: 2s) == [-5]
}
