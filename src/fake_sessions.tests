// The ways in which a job can be started, and what Linux does to it when its launchers exit.
import ./fake_proc { FakeTask }

// A shell gives each command a new process group, a script doesn't, and setsid begins a session.
pub type Start = in_place | in_new_group | in_foreground | in_new_session

pub data Launcher { start: Start, has_exited: Bool }
type Launchers = List<Launcher> where it.size <= 3

// A terminal's shell starts the first launcher, and each starts the next. The last one starts the
// job, which starts a worker.
pub data Launch { launchers: Launchers, job: Start, worker: Start }

fn add_child(edit line: List<FakeTask>, pid: Int, start: Start) {
  parent = line[line.size - 1]
  var child = FakeTask { ..parent, pid, parent: parent.pid }
  if start is not :in_place { child.group = pid }
  if start is :in_new_session { child = FakeTask { ..child, session: pid, foreground: -1 } }
  line.push(child)
  if start is :in_foreground and child.foreground > 0 {
    for edit task in line {
      task.foreground = if task.session == child.session { pid } else { -1 }
    }
  }
}

// Process 1 adopts the children of one that exits.
fn after_exit(pid: Int, tasks: [FakeTask]) -> List<FakeTask> {
  tasks
    .filter(task => task.pid != pid)
    .map(task => FakeTask { ..task, parent: if task.parent == pid { 1 } else { task.parent } })
}

// Returns the launchers that are left, the job's first process and its worker.
pub fn Launch.processes(self, job: Int, worker: Int) -> (List<FakeTask>, FakeTask, FakeTask) {
  var line: List<FakeTask> = [FakeTask { pid: 10, group: 10, session: 10, foreground: 10 }]
  for at, launcher in @launchers { add_child(edit line, 11 + at, launcher.start) }
  add_child(edit line, job, @job)
  add_child(edit line, worker, @worker)
  for at, launcher in @launchers {
    if launcher.has_exited { line = after_exit(11 + at, line) }
  }

  (line[..line.size - 2], line[line.size - 2], line[line.size - 1])
}

// POSIX: the parent of every member is either in the group, or isn't in the group's session.
fn is_orphaned(group: Int, tasks: [FakeTask]) -> Bool {
  tasks.filter(task => task.group == group).all(member => {
    parent = tasks.first_where(task => task.pid == member.parent) else return true
    parent.group == group or parent.session != member.session
  })
}

// Linux sends SIGHUP to a group with a stopped member, when an exit leaves that group orphaned.
pub fn is_hung_up_if_stopped(job: [FakeTask], launchers: [FakeTask]) -> Bool {
  earlier = launchers + job
  var later = copy earlier
  for launcher in launchers { later = after_exit(launcher.pid, later) }
  job.any(task => is_orphaned(task.group, later) and not is_orphaned(task.group, earlier))
}
