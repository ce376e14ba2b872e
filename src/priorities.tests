import exec { FakeExec, FakeStreams, Script, Scripts }
import net
import system { FakeDisk }
import ./fake_proc { FakeTask, put }
import ./processes { ProcessId }

with Fs, Disk, FileInfo, FileControl = FakeDisk.new(),
  Exec, Scripts = FakeExec.new(),
  Net = FakeStreams.new()

// The threads of a job whose processes are at these priorities. Each starts the next, from 100 on.
fn job_threads(priorities: [Int] = [0, 0]) -> List<Thread> {
  for at, nice in priorities { put(FakeTask { pid: 100 + at, parent: 99 + at, nice }) }
  root = ProcessId { pid: 100, start_time: 7 }
  linux.read_job(linux.process_table(), root, Set.of([0]))?.threads else panic("it's running")
}

test "only the threads above the new priority are lowered" {
  Exec.register("renice", Script {})
  lower(job_threads([10, 2, 0]), 3, 19)
  expect Exec.calls == [["renice", "--priority", "3", "--pid", "101", "102"]]
}

test "each worker keeps what was added to it, over all the processes above it" {
  Exec.register("renice", Script {})
  lower(job_threads([0, 2, 10, 10, 18]), 3, 19)
  expect Exec.calls.map(words => words[2..].join(" "))
    == ["3 --pid 100", "5 --pid 101", "13 --pid 102 103", "19 --pid 104"]
}

test "a child may have been started by any of its parent's threads" {
  Exec.register("renice", Script {})
  put(FakeTask { pid: 200, thread_of: 100 })
  lower(job_threads([10, 10]), 3, 19)
  expect Exec.calls.map(words => words[2..].join(" ")) == ["3 --pid 200", "13 --pid 101"]
}

test "a refusal is reported, unless it's only about threads that have ended" {
  Exec.register("renice", Script { code: 1, steps: [:stderr("renice: not permitted\n")] })
  threads = job_threads()
  expect lower(threads, 1, 19) fails NotLowered { why: "renice: not permitted" }
  for pid in [100, 101] { Fs.files.swap_remove("/proc/{pid}/task/{pid}/stat") }
  expect lower(threads, 1, 19) succeeds
}

test "a missing renice is reported" { expect lower(job_threads(), 3, 19) fails NotLowered { .. } }

test "a thread that has been lowered since the look, or whose id has been reused, is left alone" {
  Exec.register("renice", Script {})
  threads = job_threads()
  put(each(FakeTask { pid: 101, nice: 19 }, FakeTask { pid: 101, start_time: 8 }))
  lower(threads, 3, 19)
  expect Exec.calls == [["renice", "--priority", "3", "--pid", "100"]]
}

test "a favored job is lowered to a priority that's still negative" {
  Exec.register("renice", Script {})
  lower(job_threads([-10]), -7, 19)
  expect Exec.calls == [["renice", "--priority", "-7", "--pid", "100"]]
}

test "renice is given just the priority that was asked for, whichever it is" {
  Exec.register("renice", Script {})
  nice = each(-19..=19)
  lower(job_threads([-20]), nice, 19)
  expect Exec.calls == [["renice", "--priority", "{nice}", "--pid", "100"]]
}
