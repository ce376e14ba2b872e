import ./capacity { Capacity }

// The jobs are on two processors, of which other programs have taken some time in the last 4 s.
fn rivals_among(jobs: [(List<Int>, Nice)], others_take: Duration = 0s) -> List<Nice?> {
  var capacity = Capacity.new(Map.of_pairs([(0, 0s), (1, 0s)]))
  capacity.add_round(4s, Map.of_pairs([(0, 4s - others_take), (1, 4s)]), [])
  places = jobs.map(((cpus, busy_nice)) => Placement { allowed: Set.of(cpus), busy_nice })
  rivals = Rivals.new(places, capacity.taken_by_others())
  places.map(place => rivals.nice_beside(place))
}

test "a thread can be moved in beside a job's only where some job may use several processors" {
  expect rivals_among([([0], 0), ([0], 5), ([1], 0)], others_take: 4s) == [none, none, none]
  expect rivals_among([([0], 7), ([0, 1], 5), ([1], 2)]) == [5, 2, 2]
}

test "other programs count as nice 0 once they use half of a processor" {
  expect rivals_among([([0, 1], 10)], others_take: 1s) == [10]
  expect rivals_among([([0, 1], 10)], others_take: 2s) == [0]
  expect rivals_among([([0, 1], -5)], others_take: 2s) == [-5]
}
