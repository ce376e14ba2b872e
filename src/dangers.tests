import ./fake_proc { FakeTask }

// The job is process 100.
fn danger_among(tasks: [FakeTask]) -> Danger? {
  all = Table { stats: Map.of(tasks, task => (task.pid, task.stat())) }
  of_pausing([ProcessId { pid: 100, start_time: 7 }], all)
}

const shell = FakeTask { pid: 10, group: 10, session: 10, foreground: 10 }
const script = FakeTask { ..shell, pid: 11, parent: 10, group: 11 }

test "a job is in danger from any member of its group, until that has exited" {
  job = FakeTask { ..script, pid: 100, parent: 1 }
  expect danger_among([shell, script, job]) == :launcher
  expect danger_among([shell, FakeTask { ..script, state: "Z" }, job]) is none
}

test "a parent that /proc hides is taken for a shell, unless it can't be one" {
  expect danger_among([FakeTask { ..script, pid: 100 }]) == :launcher
  expect danger_among([FakeTask { pid: 100, parent: 0, group: 0, session: 0 }]) == :launcher
  expect danger_among([FakeTask { ..script, pid: 100, parent: 1 }]) is none
  expect danger_among([FakeTask { pid: 100, parent: 9, group: 100, session: 100 }]) is none
}

test "a container's first process may start a job in its own session" {
  init = FakeTask { pid: 1, parent: 0, group: 1, session: 1 }
  expect danger_among([init, FakeTask { pid: 100, group: 100, session: 1 }]) is none
}
