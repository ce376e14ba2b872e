// Reads /proc. A process or a thread may end at any moment, and is then left out.
import error
import io
import unix { Process }
import ./proc
import ./processes { ProcessId, Table }
import ./scheduling { Group }
import ./snapshot { Snapshot, Thread }

// Returns none if the process has ended, or if /proc is mounted so as to hide it from this user.
fn unless_gone<T: Owned>(look: fn() -> T fails io.Error) -> T? {
  // A process that ends in the middle of a call gives ESRCH, which std counts as :other. The next
  // call finds it missing, which tells that from a real failure. A call is also made again if it
  // ran out of time, as it may when the controller is held up.
  {
    look() catch io.Error { reason: :other | :busy, .. } { look() }
  } catch e {
    if e.reason is :missing | :denied { return none }
    fail e
  }
}

fn read_parsed<T: Owned>(path: Path, parse: fn(Str) -> T?) -> T? {
  // A program's name needn't be UTF-8.
  text = (try unless_gone(() => io.read(path))).utf8_lossy()
  parse(text) else fail error.other("{path} isn't in the format that Linux uses")
}

fn numbered_entries(folder: Path) -> List<Int> {
  names = unless_gone(() => io.list_names(folder)) else return []
  names.filter_map(name => name.parse_digits(10))
}

// Without these counts, a job that waits for a processor looks like one that waits for a disk.
pub fn check_kernel() {
  error.check(
    io.exists("/proc/self/schedstat"),
    "this needs /proc, and a kernel that was built with CONFIG_SCHED_INFO",
  )
}

pub fn boot_time() -> Moment { Clock.now() - 1us * (Process.read_clock(:since_boot) / 1000) }

pub fn idle_times() -> Map<Int, Duration> {
  read_parsed("/proc/stat", proc.parse_idle) else fail error.other("/proc/stat can't be read")
}

pub fn process_table() -> Table { processes_since(Table { stats: Map() }) }

// Returns the processes that the earlier table doesn't have.
pub fn processes_since(earlier: Table) -> Table {
  var stats = Map<Int, proc.Stat>()
  for pid in numbered_entries("/proc") {
    if earlier.stats.has(pid) { continue }
    if read_parsed("/proc/{pid}/stat", proc.parse_stat) is some(stat) { stats[pid] = stat }
  }

  Table { stats }
}

fn read_or_empty(path: Path) -> Text { read_parsed(path, text => copy text) else "" }

// In the unified hierarchy, a group that has no weight of its own is scheduled with its parent.
fn weighted_cgroup(path: Str) -> Text? {
  top: Path = "/sys/fs/cgroup"
  var group = path.trim_suffix("/")
  loop {
    weight = top.inside("{group}/cpu.weight".trim_prefix("/"))
    if weight is some(file) and unless_gone(() => io.exists(file)) == true { return "{group}/" }
    (parent, some(_)) = group.cut_last('/') else return none
    group = parent
  }
}

fn scheduling_group(pid: Int) -> Group {
  cgroups = read_or_empty("/proc/{pid}/cgroup")
  (path, is_unified) = proc.parse_cgroup(cgroups)
  if is_unified and weighted_cgroup(path) is some(group) { return :cgroup(group) }
  if not is_unified and path != "/" { return :cgroup(path) }
  if read_or_empty("/proc/sys/kernel/sched_autogroup_enabled").trim() != "1" { return :top }
  :session(read_or_empty("/proc/{pid}/autogroup").cut(' ').0)
}

pub fn thread_ids(pid: Int) -> List<Int> { numbered_entries("/proc/{pid}/task") }

pub fn thread_state(pid: Int, id: Int) -> proc.State? {
  read_parsed("/proc/{pid}/task/{id}/stat", proc.parse_stat)?.state
}

// A process that has ended counts as stopped.
pub fn has_stopped(pid: Int) -> Bool {
  thread_ids(pid).all(id => thread_state(pid, id) is none | some(:stopped | :exited))
}

pub fn parent_of(pid: Int) -> Int? { read_parsed("/proc/{pid}/stat", proc.parse_stat)?.parent }

pub fn descriptors(pid: Int) -> List<Int> { numbered_entries("/proc/{pid}/fdinfo") }

pub fn open_file(pid: Int, descriptor: Int) -> proc.OpenFile? {
  proc.parse_fdinfo(read_or_empty("/proc/{pid}/fdinfo/{descriptor}"))
}

pub fn mounted_devices(pid: Int) -> Map<Int, Text> {
  proc.parse_mountinfo(read_or_empty("/proc/{pid}/mountinfo"))
}

fn read_thread(pid: Int, id: Int, group: Group, online: proc.Cpus) -> Thread? {
  claim if succeeds and result is some(thread) { thread.pid == pid and thread.id == id }

  folder: Path = "/proc/{pid}/task/{id}"
  Thread {
    pid,
    id,
    group,
    stat: try read_parsed("{folder}/stat", proc.parse_stat),
    times: try read_parsed("{folder}/schedstat", proc.parse_schedstat),
    allowed: try read_parsed("{folder}/status", status => proc.parse_allowed(status, online)),
  }
}

// Returns none if the job has ended, even if another process now has its pid.
pub fn read_job(all: Table, root: ProcessId, online: proc.Cpus) -> Snapshot? {
  claim if succeeds { (result is none) == (all.find(root.pid) != root) }
  claim if succeeds and result is some(job) { job.is_of(root, all) }
  claim before read_thread(pid, id, _, _) { last thread_ids(pid) returned ids and ids.has(id) }

  if all.find(root.pid) != root { return none }
  var job = Snapshot { processes: [], threads: [], cpu: 0s }
  family = all.family(root.pid)
  for at, pid in family {
    invariant job.has_only_family(root.pid, all)
    invariant every earlier in 0..at {
      if all.find(family[earlier]) is some(process) { job.processes.has(process) }
    }

    stat = all.stats.get(pid) else panic("a family comes from the table")
    job.cpu += stat.cpu
    var in_threads = 0s
    if not stat.has_ended() {
      job.processes.push(ProcessId { pid, start_time: stat.start_time })
      group = scheduling_group(pid)
      for id in thread_ids(pid) {
        thread = read_thread(pid, id, group, online) else continue
        in_threads += thread.times.ran
        job.threads.push(thread)
      }
    }

    // Its own time is rounded down and read first, so that's ahead only if a thread has ended.
    job.ended_cpu += max(stat.cpu - in_threads, stat.children_cpu)
  }

  job
}

// Reads the threads of a process that isn't a job's. Its children are processes like any other.
pub fn read_other(pid: Int, online: proc.Cpus) -> Snapshot {
  group = scheduling_group(pid)
  var other = Snapshot { processes: [], threads: [], cpu: 0s }
  for id in thread_ids(pid) {
    if read_thread(pid, id, group, online) is some(thread) { other.threads.push(thread) }
  }

  other
}

// Returns none if the thread has ended, even if another now has its id.
pub fn nice_of(thread: Thread) -> proc.Nice? {
  stat = try read_parsed("/proc/{thread.pid}/task/{thread.id}/stat", proc.parse_stat)
  if stat.start_time == thread.stat.start_time { stat.nice } else { none }
}
