// Finds the jobs that a pause could kill. A process group is tied to its session by each member
// whose parent is in another group of that session. If an exit breaks the last tie while a member
// is stopped, Linux sends the whole group SIGHUP. A shell also ends its stopped jobs as it exits,
// and those are all tied to it.
import ./proc { Stat }
import ./processes { ProcessId, Table }

// A shell takes a pause of the job in its terminal's `foreground` for Ctrl-Z.
pub type Danger = foreground | launcher

fn is_tie(member: Stat, all: Table) -> Bool {
  if member.has_ended() { return false }
  if all.stats.get(member.parent) is some(parent) {
    return parent.session == member.session and parent.group != member.group
  }

  // /proc may hide the parent. The group that began a session has none in another, and a session
  // is shown as 0 if it began outside this container.
  member.parent != 1 and (member.group != member.session or member.session == 0)
}

// The job's own processes can't exit while they're paused, and process 1 never does.
fn can_break(member: Int, parent: Int, paused: Set<Int>) -> Bool {
  not paused.has(member) or not (parent == 1 or paused.has(parent))
}

spec fn is_among(pid: Int, job: [ProcessId]) -> Bool {
  any process in job { process.pid == pid }
}

// None of these is in a terminal's foreground, and no other process's exit can untie their groups.
pub spec fn is_safe_to_pause(job: [ProcessId], all: Table) -> Bool {
  opaque
  every process in job {
    if all.stats.get(process.pid) is some(own) {
      own.group != own.foreground and every pid, member in all.stats {
        if member.group == own.group and is_tie(member, all) {
          is_among(pid, job) and (member.parent == 1 or is_among(member.parent, job))
        }
      }
    }
  }
}

pub fn of_pausing(job: [ProcessId], all: Table) -> Danger? {
  claim (result is none) == is_safe_to_pause(job, all)

  var paused = Set<Int>(), groups = Set<Int>()
  for at, process in job {
    invariant every pid in paused { is_among(pid, job) }
    invariant every group in groups {
      any member in job {
        all.stats.get(member.pid) is some(own) and own.group == group
      }
    }

    invariant every earlier in job[..at] {
      paused.has(earlier.pid)
        and if all.stats.get(earlier.pid) is some(own) {
          own.group != own.foreground and groups.has(own.group)
        }
    }

    paused.add(process.pid)
    own = all.stats.get(process.pid) else continue
    if own.group == own.foreground { return :foreground }
    groups.add(own.group)
  }

  for pid, member in all.stats {
    if groups.has(member.group) and is_tie(member, all) and can_break(pid, member.parent, paused) {
      return :launcher
    }
  }

  none
}
