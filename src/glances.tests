import system { FakeDisk }
import ./fake_proc { FakeTask, put }

with Fs, Disk, FileInfo, FileControl = FakeDisk.new()

// Watches process 100, whose threads were awake for these parts of the last second.
fn watch_job(all: Table, awake: fn(Int) -> Duration) -> Watch {
  root = all.find(100) else panic("it's running")
  job = linux.read_job(all, root, Set.of([0])) else panic("it's running")
  Watch.new(job.threads, job.threads.map(thread => awake(thread.id)), 1s)
}

// What a glance shows of a sleeping process and its child, after these changes.
fn sight_after(changes: [FakeTask]) -> Sight? {
  put(FakeTask { pid: 100, state: "S" })
  put(FakeTask { pid: 101, parent: 100, state: "S" })
  put(FakeTask { pid: 200 })
  all = linux.process_table()
  watch = watch_job(all, _ => 0s)
  for task in changes { put(task) }
  glance_at_all([watch], all)[0]
}

test "a job is asleep while none of its own threads wants to run" {
  change = each(
    FakeTask { pid: 101, parent: 100, state: "D" },
    FakeTask { pid: 101, parent: 100, state: "Z" },
    FakeTask { pid: 201, parent: 200 },
  )
  expect sight_after([change]) == :asleep
}

test "it's awake if any does, even one that has started since the last round" {
  runnable = each(
    FakeTask { pid: 101, parent: 100 },
    FakeTask { pid: 103, thread_of: 101 },
    FakeTask { pid: 103, parent: 101 },
    FakeTask { pid: 103, thread_of: 102 },
    FakeTask { pid: 20, parent: 102 },
  )
  expect sight_after([FakeTask { pid: 102, parent: 100, state: "S" }, runnable]) == :awake
}

test "a paused job is neither" {
  expect sight_after([FakeTask { pid: 100, state: "T" }]) == :stopped
}

test "threads are left out only where many are awake at once, and never the busiest" {
  put(FakeTask { pid: 100 })
  for pid in 101..300 { put(FakeTask { pid, thread_of: 100 }) }
  all = linux.process_table()
  expect watch_job(all, _ => 5ms).chosen.size == 200
  together = watch_job(all, id => if id == 222 { 400ms } else { 200ms })
  expect together.chosen.size == 67 and together.chosen[0] == (100, 222)
}

test "the glances don't keep time with a job that wakes as often as they do" {
  put(FakeTask { pid: 100 })
  all = linux.process_table()
  watch = watch_job(all, _ => 0s)
  (_, seen) = tasks.race(
    () => {
      for _ in 0..400 {
        put(FakeTask { pid: 100 })
        _ = tasks.sleep(15s)
        put(FakeTask { pid: 100, state: "S" })
        _ = tasks.sleep(45s)
      }
    },
    () => until_canceled([watch, none], all, 1m * glances_per_round),
  )
  expect seen[0] is some(glanced) and 80m < glanced.awake < 120m and 280m < glanced.asleep < 320m
  expect seen[1] is none
}
