// What Linux says about a job at one moment.
import ./jobs { Pid }
import ./proc
import ./processes { ProcessId, Table }
import ./scheduling { Group }

// `allowed` has the processors that it may run on. Its priority counts only within its `group`.
pub data Thread {
  pid: Int,
  id: Int,
  group: Group,
  stat: proc.Stat,
  times: proc.Times,
  allowed: proc.Cpus,
}

// `cpu` is all the processor time that these processes and their finished children have used.
// `ended_cpu` is the part of it that no thread has now, because its thread or process has ended.
pub data Snapshot {
  processes: List<ProcessId>,
  threads: List<Thread>,
  cpu: Duration,
  ended_cpu: Duration = 0s,
}

// Each process and thread is of that family, and each process has the table's start time.
pub spec fn Snapshot.has_only_family(self, root: Pid, all: Table) -> Bool {
  every process in @processes { all.is_in_family(process.pid, root) }
    and every process in @processes { all.find(process.pid) == process }
    and every thread in @threads { all.is_in_family(thread.pid, root) }
}

spec fn Snapshot.has_whole_family(self, root: Pid, all: Table) -> Bool {
  every pid: Pid {
    if all.is_in_family(pid, root) and all.find(pid) is some(process) { @processes.has(process) }
  }
}

// It has just the family of `root`, which is still running.
pub spec fn Snapshot.is_of(self, root: ProcessId, all: Table) -> Bool {
  opaque
  all.find(root.pid) == root
    and @has_only_family(root.pid, all)
    and @has_whole_family(root.pid, all)
}

pub fn Snapshot.is_stopped(self) -> Bool { @threads.any(thread => thread.stat.state is :stopped) }

pub fn Snapshot.is_runnable(self) -> Bool { @threads.any(thread => thread.stat.state is :runnable) }

// Returns how much niceness the job has added to each of its threads, as `nice` does. That's over
// the first thread of its process, or over any thread of the processes above, since any of those
// may have started it. `threads` has each parent before its children.
pub fn added_niceness(threads: [Thread]) -> List<Size> {
  claim result.size == threads.size

  var first = Map<Int, proc.Nice>(), handed_down = Map<Int, proc.Nice>()
  for thread in threads {
    nice = min(thread.stat.nice, handed_down.get(thread.stat.parent) else 19)
    if thread.id == thread.pid { first[thread.pid] = nice }
    handed_down[thread.pid] = min(nice, handed_down.get(thread.pid) else 19)
  }

  threads.map(thread => Size(max(thread.stat.nice - (first.get(thread.pid) else 19), 0)))
}

pub fn Snapshot.most_added_niceness(self) -> Size { added_niceness(@threads).max() else 0 }
