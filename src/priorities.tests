import exec { FakeExec, FakeStreams, Script, Scripts }
import net
import system { FakeDisk }
import ./fake_proc { FakeTask }
import ./processes { ProcessId }

with Fs, Disk, FileInfo, FileControl = FakeDisk.new(),
  Exec, Scripts = FakeExec.new(),
  Net = FakeStreams.new()

// The threads of a job whose processes 100, 101 and 102 are at these priorities.
fn job_threads(priorities: [Int] = [0, 2, 10]) -> List<Thread> {
  for at, nice in priorities {
    task = FakeTask { pid: 100 + at, parent: 99 + at, nice }
    for (path, text) in task.files() { Fs.write_file(path, text) }
  }

  root = ProcessId { pid: 100, start_time: 7 }
  linux.read_job(linux.process_table(), root, Set.of([0]))?.threads else panic("it's running")
}

test "only the threads above the new priority are lowered" {
  Exec.register("renice", Script {})
  lower(job_threads(), 3)
  expect Exec.calls == [["renice", "--priority", "3", "--pid", "100", "101"]]
}

test "a refusal is reported, unless it's only about threads that have ended" {
  Exec.register("renice", Script { code: 1, steps: [:stderr("renice: not permitted\n")] })
  threads = job_threads()
  expect lower(threads, 1) fails NotLowered { why: "renice: not permitted" }
  Fs.files.swap_remove("/proc/100/task/100/stat")
  expect lower(threads, 1) succeeds
}

test "a missing renice is reported" { expect lower(job_threads(), 3) fails NotLowered { .. } }

test "a thread that has been lowered since the look, or whose id has been reused, is left alone" {
  Exec.register("renice", Script {})
  threads = job_threads()
  changed = each(FakeTask { pid: 101, nice: 19 }, FakeTask { pid: 101, start_time: 8 })
  for (path, text) in changed.files() { Fs.write_file(path, text) }
  lower(threads, 3)
  expect Exec.calls == [["renice", "--priority", "3", "--pid", "100"]]
}

test "a favored job is lowered to a priority that's still negative" {
  Exec.register("renice", Script {})
  lower(job_threads([-10]), -7)
  expect Exec.calls == [["renice", "--priority", "-7", "--pid", "100"]]
}

test "renice is given just the priority that was asked for, whichever it is" {
  Exec.register("renice", Script {})
  nice = each(-19..=19)
  lower(job_threads([-20]), nice)
  expect Exec.calls == [["renice", "--priority", "{nice}", "--pid", "100"]]
}
