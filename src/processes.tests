import ./fake_proc { FakeTask }

type Near = Int where 1 <= it <= 7

// Process 1 has the first of these parents, process 2 the second, and so on.
fn table_of(parents: [Near]) -> Table {
  var all = Table { stats: Map() }
  for at, parent in parents { all.stats[at + 1] = FakeTask { pid: at + 1, parent }.stat() }

  all
}

test "a family has each process once, after its parent, even if the table has a loop" (
  parents: [Near; 7],
) {
  family = table_of(parents).family(2)
  for at in 1..family.size {
    expect not family[..at].has(family[at])
    expect family[..at].any(pid => pid == parents[family[at] - 1])
  }
}

test "a family leaves out its ancestors and their other children, and process 1" {
  expect table_of([3, 1, 2, 3, 2, 5, 4]).family(3) == [3, 4, 7]
}

test "the waker reads back the processes that it's given" (process: ProcessId) {
  expect ProcessId.read(process.text()) == process
}
