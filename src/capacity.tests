import ./usage { Placement, Usage }

fn job(cpus: [Int], ran: Duration) -> Measurement {
  Measurement { used: Usage { ran }, place: Placement { allowed: Set.of(cpus) } }
}

fn idle(first: Duration, second: Duration) -> Map<Int, Duration> {
  Map.of_pairs([(0, first), (1, second)])
}

test "the jobs can have what they used and what was idle" {
  var capacity = Capacity.new(idle(100s, 100s))
  capacity.add_round(4s, idle(100s, 101s), [job([0], ran: 2s)])
  expect capacity.of(Set.of([0])) == 0.5 and capacity.of(Set.of([1])) == 0.25
  expect capacity.of(Set.of([0, 1])) == 0.75
}

test "other programs count once they've been busy for five rounds" {
  var capacity = Capacity.new(idle(0s, 0s))
  for _ in 0..5 {
    capacity.add_round(4s, idle(4s, 4s), [])
    expect capacity.of(Set.of([0, 1])) == 2.0
  }

  capacity.add_round(4s, idle(4s, 4s), [])
  expect capacity.of(Set.of([0, 1])) == 0.0
}

test "a job's time elsewhere never makes these processors more than they are" {
  var capacity = Capacity.new(idle(0s, 0s))
  capacity.add_round(4s, idle(0s, 0s), [job([0, 1], ran: 8s)])
  expect capacity.of(Set.of([0])) == 1.0
}
