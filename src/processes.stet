// The machine's processes, and which of them belong to a job.
import ./jobs { Job, Pid }
import ./proc

// A pid is reused once its process has ended. With the start time, it names only one process.
pub data ProcessId { pid: Pid, start_time: Int }

// On the waker's command line it's written as PID:START.
pub ProcessId is Shown, FromText {
  fn text(self) -> Text { "{@pid}:{@start_time}" }

  fn read(text: Str) -> ProcessId? {
    (pid, start_time) = text.cut(':')
    ProcessId { pid: try Pid.of(try pid.to_int()), start_time: try (try start_time).to_int() }
  }
}

// Every process's stat, by its pid.
pub data Table { stats: Map<Int, proc.Stat> }

// Returns the process that has this pid now, if it's running.
pub fn Table.find(self, pid: Pid) -> ProcessId? {
  stat = try @stats.get(pid)
  if stat.has_ended() { none } else { ProcessId { pid, start_time: stat.start_time } }
}

// Returns a process and all its descendants, with each parent before its children.
pub fn Table.family(self, root: Pid) -> List<Pid> {
  var children = Map<Int, List<Pid>>()
  for pid, stat in @stats {
    // The table isn't read in one instant, so it could show the root below its own descendant.
    if pid > 1 and pid != root { children.get_or_insert(stat.parent, []).push(pid) }
  }

  var family: List<Pid> = [root], next = 0
  while next < family.size {
    if children.get(family[next]) is some(found) { family.extend(found) }
    next += 1
  }

  family
}

// Returns the processes that descend from any of these, which needn't be in the table themselves.
pub fn Table.descendants(self, ancestors: Set<Int>) -> Set<Int> {
  var found = Set<Int>()
  loop {
    size = found.size
    for pid, stat in @stats {
      if ancestors.has(stat.parent) or found.has(stat.parent) { found.add(pid) }
    }

    if found.size == size { return found }
  }
}

// Says so if slowing one job would also slow another, or the controller itself.
pub fn Table.overlap(self, listed: [Job], own_pid: Int) -> Text? {
  for job in listed {
    below = @family(job.pid)
    if below.any(pid => pid == own_pid) { return "this controller is a part of {job.name}" }
    if listed.first_where(other => below[1..].has(other.pid)) is some(inner) {
      return "{inner.name} is a part of {job.name}"
    }
  }

  none
}
