// Finds the jobs that share a lock on a file. A pause of the one that holds it would hold up the
// others, and a pause of one that's waiting for it could run out that job's patience. A lock may
// be held for only a moment at a time, so this looks again and again while a pause lasts.
import tasks
import ./linux
import ./processes { ProcessId, Table }

// A job, and whether it's one of those that are being paused.
pub data Party { name: Text, processes: List<ProcessId>, is_paused: Bool }

// The `names` are those of all the jobs that have the file open.
pub data SharedLock { names: List<Text> }

// Looks are further apart if they read so much that they'd take over about a tenth of a processor.
const least_gap = 50ms
const gap_per_read = 200us

// One of the descriptors of the job at `party`.
data Opening { party: Size, locks: List<Text> }

// `started` has the machine's processes that have started since the last round.
fn pids_of(party: Party, started: Table) -> Set<Int> {
  known = Set.of(party.processes.map(process => Int(process.pid)))
  known.union(started.descendants(known))
}

// Returns each file's openings. A file goes by its device and inode, whatever its name or mount.
fn openings_by_file(parties: [Party], all: Table) -> List<List<Opening>> {
  started = linux.processes_since(all)
  var devices = Map<Int, Text>(), by_file = Map<(Text, u64), List<Opening>>()
  for at, party in parties {
    for pid in pids_of(party, started) {
      for number in linux.descriptors(pid) {
        // This yields, so that a long look doesn't delay the end of the pause.
        if not tasks.yield_now() { return [] }
        file = linux.open_file(pid, number) else continue
        if not devices.has(file.mount) {
          for mount, device in linux.mounted_devices(pid) { devices[mount] = device }
        }

        // The mounts of pipes and the like aren't listed.
        device = devices.get_or_insert(file.mount, "mount {file.mount}")
        opening = Opening { party: at, locks: file.locks }
        by_file.get_or_insert((device, file.inode), []).push(opening)
      }
    }
  }

  by_file.values()
}

// It's shared if one job has a lock that another doesn't. Jobs that have the very same one have
// inherited it, as from `flock` around a whole night, and don't wait for each other.
fn shared_lock(openings: [Opening], parties: [Party]) -> SharedLock? {
  var held = Map<Size, Set<Text>>()
  for opening in openings {
    held.get_or_insert(opening.party, Set()).extend(opening.locks)
  }

  users = held.keys()
  paused = try users.first_where(at => parties[at].is_paused)
  if users.all(at => held.get(at) == held.get(paused)) { return none }
  SharedLock { names: users.map(at => parties[at].name) }
}

// Returns once a job that's being paused is found to share a lock, or with none if it's canceled.
// `all` is from the last round.
pub fn until_shared(parties: [Party], all: Table) -> List<SharedLock> {
  {
    loop {
      files = openings_by_file(parties, all)
      found = files.filter_map(openings => shared_lock(openings, parties))
      gap = max(least_gap, gap_per_read * files.sum(openings => openings.size))
      if not found.is_empty() or tasks.sleep(gap) is not :woke { return found }
    }
  } catch e {
    if tasks.is_canceled() { return [] }
    fail e
  }
}
