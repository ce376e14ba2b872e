// What Linux says about a job at one moment.
import ./proc
import ./processes { ProcessId }

// `allowed` has the processors that it may run on. Its priority counts only within its `group`.
pub data Thread {
  pid: Int,
  id: Int,
  group: Text,
  stat: proc.Stat,
  times: proc.Times,
  allowed: proc.Cpus,
}

// `cpu` is all the processor time that these processes and their finished children have used.
pub data Snapshot { processes: List<ProcessId>, threads: List<Thread>, cpu: Duration }

pub fn Snapshot.is_stopped(self) -> Bool { @threads.any(thread => thread.stat.state is :stopped) }

pub fn Snapshot.is_runnable(self) -> Bool { @threads.any(thread => thread.stat.state is :runnable) }
