// Lowers priorities. Linux keeps one for each thread, and a new thread or child inherits it.
import exec
import ./linux
import ./proc { Nice }
import ./snapshot { Thread }

pub data NotLowered { why: Text }

// Returns what renice complained of, if it did. Its -n is relative in some versions.
fn renice(threads: [Thread], nice: Nice) -> Text? {
  ids = threads.map(thread => "{thread.id}")

  // A Command refuses a value that looks like an option, so a minus has to be written out.
  command: Command = if nice < 0 {
    "renice --priority -{-nice} --pid {exec.any_argument(ids)}"
  } else {
    "renice --priority {nice} --pid {exec.any_argument(ids)}"
  }

  ran = exec.run(command, timeout: 5s) catch e { fail NotLowered { why: "{e}" } }
  if ran.status is :exited(0) { return none }
  copy (ran.error.utf8_lossy().lines().last() else "renice failed")
}

fn is_still_above(thread: Thread, nice: Nice) -> Bool {
  linux.nice_of(thread) is some(now) and now < nice
}

// Lowers a job to `nice`. Each thread keeps what the job added to it, so that it has the priority
// that its successor will, and the job's new share can be measured at once.
pub fn lower(threads: [Thread], nice: Nice, floor: Nice) {
  claim before renice(_, to) { to <= floor }

  // No thread is raised.
  claim before renice(chosen, to) {
    every thread in chosen {
      thread.stat.nice < to and is_still_above(thread, to) returned true
    }
  }

  // Only the threads that it was given are lowered, and each to its own priority.
  claim before renice(chosen, to) {
    added = snapshot.added_niceness(threads)
    every thread in chosen {
      any at, given in threads { given.id == thread.id and to == min(nice + added[at], floor) }
    }
  }

  targets = snapshot.added_niceness(threads).map(added => Nice(min(nice + added, floor)))
  for to in Set.of(targets) {
    var alike = List<Thread>()
    for at, thread in threads {
      invariant every found in alike {
        any place, given in threads { given.id == found.id and targets[place] == to }
      }

      if targets[at] == to { alike.push(thread) }
    }

    lower_to(alike, to)
  }
}

fn lower_to(threads: [Thread], nice: Nice) {
  // A thread that's already that low is left alone, since root's renice would raise it. The look
  // may be seconds old, and renice takes only an id, so each thread is read again.
  higher = threads.filter(thread => thread.stat.nice < nice and is_still_above(thread, nice))
  if higher.is_empty() { return }
  complaint = renice(higher, nice) else return

  // renice also complains of a thread that has just ended, which does no harm.
  if higher.any(thread => is_still_above(thread, nice)) { fail NotLowered { why: complaint } }
}
