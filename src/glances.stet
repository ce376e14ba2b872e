// Finds how much of the time all of a job's threads are asleep. Linux counts each thread's time,
// but those counts can be the same for threads that wake together and for threads that take turns.
// So this glances at their states many times in a round.
import tasks
import ./linux
import ./proc { State }
import ./processes { Table }
import ./snapshot { Thread }

const glances_per_round = 40

// A glance at a great many threads would last so long that it caught them waking. So it reads an
// even selection, if that has at least this many threads, and on average this many that are awake.
const least_read = 64
const least_awake = 4

// `chosen` has the pid and id of each thread that a glance reads, with the busiest first. `known`
// has the ids of all the job's threads, and so the pids of its processes.
pub type Watch { chosen: List<(Int, Int)>, known: Set<Int> }

// `awake` is how long each thread ran or wanted to in the last round, which took `elapsed`.
pub fn Watch.new(threads: [Thread], awake: [Duration], elapsed: Duration) -> Watch {
  var total = 0s
  for time in awake { total += time }
  usually_awake = if elapsed > 0s { total / elapsed } else { 0 }
  stride = max(min(threads.size / least_read, usually_awake / least_awake), 1)
  busiest_first = List.filled_by(threads.size, at => at).sorted_by(at => -awake[at])
  Watch {
    chosen: busiest_first.chunks(stride).map(run => (threads[run[0]].pid, threads[run[0]].id)),
    known: Set.of(threads.map(thread => thread.id)),
  }
}

// A job that's stopped says nothing about what it would be doing.
type Sight = awake | asleep | stopped

// What one thread's state shows of the whole job, if anything.
table sight_of(state: State) -> Sight? {
  :runnable            => :awake
  :stopped             => :stopped
  :sleeping or :exited => none
}

fn see_thread(pid: Int, id: Int) -> Sight? { sight_of(try linux.thread_state(pid, id)) }

// `started` has the machine's processes that have started since the last round.
fn Watch.glance(self, started: Table) -> Sight {
  // A new process may be gone by now, so this goes by the state in which it was found.
  children = started.descendants(@known)
  for pid, stat in started.stats {
    if children.has(pid) and sight_of(stat.state) is some(sight) { return sight }
  }

  // These loops yield, so that a long glance doesn't delay the end of a pause.
  for (pid, id) in @chosen {
    if see_thread(pid, id) is some(sight) { return sight }
    _ = tasks.yield_now()
  }

  for pid in children.union(Set.of(@chosen.map(thread => thread.0))) {
    for id in linux.thread_ids(pid) {
      if not @known.has(id) and see_thread(pid, id) is some(sight) { return sight }
      _ = tasks.yield_now()
    }
  }

  :asleep
}

// How long a job was seen with some thread running or wanting to, and with none.
pub data Seen { awake: Duration = 0s, asleep: Duration = 0s }

fn add_sight(edit seen: Seen?, sight: Sight, time: Duration) {
  so_far = seen else Seen {}
  match sight {
    :awake => seen = Seen { ..so_far, awake: so_far.awake + time }
    :asleep => seen = Seen { ..so_far, asleep: so_far.asleep + time }
    :stopped => {}
  }
}

// Glances at each job that has a watch, until it's canceled. `all` is from the last round. The
// result has none for a job that no glance found awake or asleep.
pub fn until_canceled(watches: [Watch?], all: Table, interval: Duration) -> List<Seen?> {
  var seen = List<Seen?>.filled(watches.size, none), last = Clock.monotonic()
  is_idle = watches.all(watch => watch is none)
  while tasks.sleep(if is_idle { forever } else { random_gap(interval) }) is :woke {
    sights = glance_at_all(watches, all) catch e {
      if tasks.is_canceled() { break }
      fail e
    }

    // It takes longer to find a job asleep, so each glance counts for the time since the last.
    now = Clock.monotonic()
    time = now - replace(edit last, now)
    for at, found in sights {
      if found is some(sight) { add_sight(edit seen[at], sight, time) }
    }
  }

  seen
}

// Even gaps could keep time with a job's own clock, and find it in the same state every time.
fn random_gap(interval: Duration) -> Duration {
  mean = interval / glances_per_round
  mean / 2 + 1us * Random.below(mean.micros())
}

fn glance_at_all(watches: [Watch?], all: Table) -> List<Sight?> {
  started = linux.processes_since(all)
  watches.map(given => given.map(watch => watch.glance(started)))
}
