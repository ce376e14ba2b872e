import system { FakeDisk }
import ./fake_proc { FakeTask, put }
import ./jobs { Job }

with Fs, Disk, FileInfo, FileControl = FakeDisk.new()

fn look_at_job() -> Snapshot? {
  read_job(process_table(), ProcessId { pid: 100, start_time: 7 }, Set.of([0]))
}

test "a job is its process and all that it has started, and nothing else" {
  put(FakeTask { pid: 100, ran: 1s })
  put(FakeTask { pid: 300, parent: 100, ran: 2s })
  put(FakeTask { pid: 20, parent: 300, ran: 4s })
  put(FakeTask { pid: 301, parent: 100, ran: 8s, state: "Z" })
  put(FakeTask { pid: 200, ran: 16s })
  job = look_at_job() else panic("it's running")
  expect job.processes.map(process => Int(process.pid)) == [100, 300, 20]
  expect job.threads.map(thread => thread.times.ran) == [1s, 2s, 4s]
  expect job.cpu == 15s and not job.is_stopped()
}

test "a job has ended if it's a zombie, or another process has its pid" {
  put(each(FakeTask { pid: 100, state: "Z" }, FakeTask { pid: 100, start_time: 8 }))
  expect look_at_job() is none
}

test "a thread that ends while it's being read is left out" {
  put(FakeTask { pid: 100 })
  Fs.files.swap_remove("/proc/100/task/100/status")
  expect look_at_job()?.threads.size == 0
}

test "a read that fails once doesn't make a job look ended" {
  put(FakeTask { pid: 100 })
  Fs.read.answer_next(:failed(:other))
  expect look_at_job() is not none
}

test "a job can't include the controller" {
  put(FakeTask { pid: 100 })
  put(FakeTask { pid: 101, parent: 100 })
  north = Job { name: "north", pid: 100, due: Moment.epoch(), records: 1, progress: "n" }
  expect process_table().overlap([north], 101) == "this controller is a part of north"
  expect process_table().overlap([north], 102) is none
}

test "sessions are scheduled apart only where Linux does that, and only in the top control group" {
  Fs.write_file("/proc/100/autogroup", "/autogroup-5 nice 0\n")
  expect scheduling_group(100) == :top
  Fs.write_file("/proc/sys/kernel/sched_autogroup_enabled", "1\n")
  expect scheduling_group(100) == :session("/autogroup-5")
  Fs.write_file("/proc/100/cgroup", "3:cpuset:/a\n2:cpu,cpuacct:/\n0::/b\n")
  expect scheduling_group(100) == :session("/autogroup-5")
  Fs.write_file("/proc/100/cgroup", "3:cpuset:/a\n2:cpu,cpuacct:/batch\n0::/b\n")
  expect scheduling_group(100) == :cgroup("/batch")
}

test "a unified control group with no weight is scheduled with its parent" {
  Fs.write_file("/proc/100/cgroup", "0::/system.slice/north.service\n")
  expect scheduling_group(100) == :top
  Fs.write_file("/sys/fs/cgroup/cpu.weight", "100\n")
  expect scheduling_group(100) == :cgroup("/")
  Fs.write_file("/sys/fs/cgroup/system.slice/cpu.weight", "100\n")
  expect scheduling_group(100) == :cgroup("/system.slice/")
  Fs.write_file("/sys/fs/cgroup/system.slice/north.service/cpu.weight", "100\n")
  expect scheduling_group(100) == :cgroup("/system.slice/north.service/")
}
