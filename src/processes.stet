// The machine's processes, and which of them belong to a job.
part proofs/processes

import ./jobs { Job, Pid }
import ./proc

// A pid is reused once its process has ended. With the start time, it names only one process.
pub data ProcessId { pid: Pid, start_time: Int }

pub fn ProcessId.started(self, booted: Moment) -> Moment { booted + proc.tick * @start_time }

// On the waker's command line it's written as PID:START.
pub ProcessId is Shown, FromText {
  fn text(self) -> Text { "{@pid}:{@start_time}" }

  fn read(text: Str) -> ProcessId? {
    (pid, start_time) = text.cut(':')
    ProcessId { pid: try Pid.of(try pid.to_int()), start_time: try (try start_time).to_int() }
  }
}

// Every process's stat, by its pid.
pub data Table { stats: Map<Int, proc.Stat> }

// Returns the process that has this pid now, if it's running.
pub fn Table.find(self, pid: Pid) -> ProcessId? {
  claim if result is some(found) {
    found.pid == pid and @stats.get(pid)?.start_time == found.start_time
  }

  stat = try @stats.get(pid)
  if stat.has_ended() { none } else { ProcessId { pid, start_time: stat.start_time } }
}

// Whether `root` is reached by going up that many parents. Process 1 belongs to no job.
spec fn Table.is_below(self, pid: Int, root: Int, levels: Int) -> Bool {
  if levels <= 0 { return pid == root }
  pid > 1 and @stats.get(pid) is some(stat) and @is_below(stat.parent, root, levels - 1)
}

spec data Depth { levels: Int }

// Whether a process is `root` or one of its descendants.
pub spec fn Table.is_in_family(self, pid: Int, root: Int) -> Bool {
  opaque
  any depth: Depth { @is_below(pid, root, depth.levels) }
}

spec fn Table.is_child(self, pid: Int, parent: Int) -> Bool {
  pid > 1 and @stats.get(pid) is some(stat) and stat.parent == parent
}

// The table isn't read in one instant, so it could show `root` below its own descendant.
fn Table.children_by_parent(self, root: Pid) -> Map<Int, List<Pid>> {
  claim every parent, found in result {
    every pid in found { @is_child(pid, parent) }
  }

  claim every pid, stat in @stats {
    if pid > 1 and pid != root { result.get(stat.parent) is some(found) and found.has(pid) }
  }

  var children = Map<Int, List<Pid>>()
  for pid, stat in @stats {
    if pid > 1 and pid != root { children.get_or_insert(stat.parent, []).push(pid) }
  }

  children
}

// Returns a process and all its descendants, with each parent before its children.
pub fn Table.family(self, root: Pid) -> List<Pid> {
  claim result.first() == root

  // It has no other process, and leaves none out.
  claim every pid in result { @is_in_family(pid, root) }
  claim every pid: Pid {
    if @is_in_family(pid, root) { result.has(pid) }
  }

  children = @children_by_parent(root)
  var family: List<Pid> = [root], next = 0
  while next < family.size {
    invariant family.first() == root
    invariant every pid in family { @is_in_family(pid, root) }

    // Each process that has been visited has its children in the list, so at the end all do.
    invariant every at in 0..next {
      every pid: Pid {
        if @is_child(pid, family[at]) { family.has(pid) }
      }
    }

    if children.get(family[next]) is some(found) {
      prove every pid in found { @is_in_family(pid, root) } by {
        child_is_in_family(self, pid, family[next], root)
      }

      family.extend(found)
    }

    next += 1
  }

  prove every pid: Pid {
    every depth: Depth {
      if @is_below(pid, root, depth.levels) { family.has(pid) }
    }
  } by {
    none_is_missed(self, family, pid, root, depth.levels)
  }

  family
}

// Returns the processes that descend from any of these, which needn't be in the table themselves.
pub fn Table.descendants(self, ancestors: Set<Int>) -> Set<Int> {
  var found = Set<Int>()
  loop {
    size = found.size
    for pid, stat in @stats {
      if ancestors.has(stat.parent) or found.has(stat.parent) { found.add(pid) }
    }

    if found.size == size { return found }
  }
}

// Says so if slowing one job would also slow another, or the controller itself.
pub fn Table.overlap(self, listed: [Job], own_pid: Int) -> Text? {
  claim if result is none {
    every job in listed {
      not @is_in_family(own_pid, job.pid) and every other in listed {
        other.pid == job.pid or not @is_in_family(other.pid, job.pid)
      }
    }
  }

  for job in listed {
    below = @family(job.pid)
    if below.any(pid => pid == own_pid) { return "this controller is a part of {job.name}" }
    if listed.first_where(other => below[1..].has(other.pid)) is some(inner) {
      return "{inner.name} is a part of {job.name}"
    }
  }

  none
}
