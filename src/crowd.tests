fn job(share: F64, cpus: [Int] = [0], wants: F64 = 1.0) -> Tenant {
  Tenant { kind: :job, share, wants, allowed: Set.of(cpus), groups: [] }
}

fn other(share: F64, cpus: [Int] = [0], wants: F64 = 1.0) -> Tenant {
  Tenant { ..job(share, cpus, wants), kind: :other }
}

// Returns the others' percentages of a processor once the first tenant has ended.
fn after_first(tenants: [Tenant], busy: [F64] = [1.0], is_cautious: Bool = false) -> List<Int> {
  var crowd = Crowd.new(tenants, Map.of(List.filled_by(busy.size, at => at), at => (at, busy[at])))
  if is_cautious { crowd = crowd.cautious() }
  crowd.release(0)
  List.filled_by(
    tenants.size - 1,
    at => (crowd.sure_share(at + 1) * 100.0).round().to_int_clamped(),
  )
}

test "freed time is divided in proportion to the shares of those that wait" {
  expect after_first([job(0.5), job(0.5)]) == [100]
  expect after_first([job(0.4), job(0.45), job(0.15)]) == [75, 25]
  expect after_first([job(1.0)]) == []
}

test "other programs take their part, even if they weren't seen" {
  expect after_first([job(0.5), job(0.25), other(0.25)]) == [50, 50]
  expect after_first([job(0.5), job(0.25)]) == [50]
}

test "none takes more than it wants, and the rest goes to the others" {
  expect after_first([job(0.4), job(0.4), other(0.2, wants: 0.25)]) == [75, 25]
  expect after_first([job(0.5, [0, 1]), job(0.5, [0, 1]), job(1.0, [0, 1])], [1.0, 1.0])
    == [100, 100]
}

test "time that was idle isn't freed by anyone" {
  expect after_first([job(0.25), job(0.25)], [0.5]) == [50]
}

test "time is freed only on the processors where it was used" {
  expect after_first([job(1.0, [1]), job(0.5), other(0.5)], [1.0, 1.0]) == [50, 50]
  expect after_first([job(0.5, [0, 1]), job(0.5), job(0.5), job(0.5, [1])], [1.0, 1.0])
    == [50, 50, 100]
  expect after_first([job(1.5, [0, 1], 2.0), job(0.25), job(0.25)], [1.0, 1.0]) == [50, 50]
  expect after_first([job(0.5), job(1.5, [0, 1], 2.0)], [1.0, 1.0]) == [200]
}

test "a busy program on another processor takes nothing, though it may use any" {
  expect after_first([job(0.5), job(0.5), other(1.0, [0, 1])], [1.0, 1.0]) == [100, 100]
  expect after_first([job(0.5), job(0.5)], [1.0, 1.0]) == [100]
}

test "a job that has ended frees no more than the others leave unexplained" {
  expect after_first([Tenant { ..job(0.5), kind: :ended }, job(0.3), other(0.3)]) == [50, 50]
}

fn Tenant.within(self, paths: [Text]) -> Tenant {
  Tenant { ..self, groups: paths.map(path => Group.cgroup(path)) }
}

test "time that's freed in a group goes first to those that wait there" {
  (north, south) = (job(0.25).within(["a"]), job(0.5).within(["b"]))
  expect after_first([north, north, south]) == [50, 50]
  expect after_first([south, north, north]) == [50, 50]
  expect after_first([north, other(0.25).within(["a"]), south]) == [50, 50]
  expect after_first([south, other(0.0).within(["b"]), job(0.5)]) == [50, 50]
  expect after_first([north, job(0.25, wants: 0.3).within(["a"]), south]) == [30, 70]
}

test "it then goes to the group around that one, before any other" {
  (north, east) = (job(0.25).within(["a", "a/n"]), job(0.25).within(["a", "a/e"]))
  expect after_first([north, east, job(0.5).within(["b"])]) == [50, 50]
}

test "a job that's in no group frees its time for the groups as well" {
  expect after_first([job(0.5), job(0.25), job(0.25).within(["a"])]) == [50, 50]
}

test "a group's part goes by all its members, though only some of them wait" {
  (fed, busy) = (job(0.2, wants: 0.2), job(0.05))
  expect after_first([job(0.5), fed.within(["a"]), busy.within(["a"]), job(0.25)]) == [20, 30, 50]
  inside = [fed.within(["a", "a/n"]), busy.within(["a", "a/n"]), job(0.25).within(["a"])]
  expect after_first([job(0.5)] + inside) == [20, 30, 50]
}

test "a program that wasn't seen could be in the group, unless it's faint" {
  expect after_first([job(0.25).within(["a"]), job(0.5).within(["b"])]) == [50]
  expect after_first([job(0.49).within(["a"]), job(0.49).within(["b"])]) == [96]
}

test "a job whose threads are in different groups frees nothing, and takes a part in any" {
  scattered = Tenant { ..job(0.25), groups: none }
  expect after_first([scattered, job(0.75)]) == [75]
  expect after_first([job(0.25).within(["a"]), scattered, job(0.5).within(["b"])]) == [50, 50]
}

test "a cautious crowd doesn't count on Linux to even out the threads on several processors" {
  four = List.filled(4, job(0.5, [0, 1]))
  expect after_first(four, [1.0, 1.0]) == [67, 67, 67]
  expect after_first(four, [1.0, 1.0], is_cautious: true) == [50, 50, 50]
  expect after_first(four[..2] + [job(1.0, [0, 1])], [1.0, 1.0], is_cautious: true) == [100, 100]
  expect after_first([job(0.4), job(0.45), job(0.15)], is_cautious: true) == [75, 25]
}

test "nor on time that's wanted by jobs which may use different processors" {
  chain = [job(0.4), job(0.4), job(0.4, [0, 1]), job(0.4, [1]), job(0.4, [1])]
  expect after_first(chain, [1.0, 1.0]) == [60, 60, 40, 40]
  expect after_first(chain, [1.0, 1.0], is_cautious: true)[0] == 40
}
