// Jobs that share a lock aren't paused.
import tasks
import unix { Process }
import ../fake_machine { Batch, Crew, Hardware, Machine }
import ../fake_proc { FakeDescriptor, FakeTask, put }
import ../night { Options, batch, by_the_second, is_paused, niceness, run_night }
import ./setups { hopeless_north }

with night

fn open_files(descriptors: [FakeDescriptor]) {
  for descriptor in descriptors {
    (path, text) = descriptor.info_file()
    Fs.write_file(path, text)
    own = descriptors.filter(other => other.pid == descriptor.pid)
    mounts = own.map(each => each.mountinfo_line()).join("")
    Fs.write_file("/proc/{descriptor.pid}/mountinfo", mounts)
  }
}

type FileUse = unused | opens | locks
type Opener = first_process | worker | new_child

// What a job does with each of two files, which have the same inode on different disks.
data FileUser { files: [FileUse; 2], opener: Opener }

fn FileUser.begin(self, job: Int) {
  pid = match @opener {
    :first_process => job
    :worker => job * 1000
    :new_child => job * 1000 + 1
  }

  if @opener is :new_child { put(FakeTask { pid, parent: job, state: "S" }) }
  var descriptors = List<FakeDescriptor>()
  for device, how in @files {
    if how is :unused { continue }
    locked_by = if how is :locks { pid } else { none }
    mount = 2 * job + device
    descriptors.push(FakeDescriptor { pid, number: 3 + device, mount, device, locked_by })
  }

  open_files(descriptors)
}

// Whether either job could be waiting for the other.
fn FileUser.could_wait_with(self, other: FileUser) -> Bool {
  [0, 1].any(
    file => (@files[file], other.files[file]) is (:locks, :opens | :locks) | (:opens, :locks)
  )
}

type Tenths = Int where 0 <= it <= 250

test "a job is paused just if no lock is between it and another, whenever the files are opened" (
  users: [FileUser; 3],
  opened_after: Tenths,
) {
  set_time_limit(120s)

  // The first job is behind all night, and the others have hours to spare.
  batches = [0, 1, 2].map(at => {
    due_in = if at == 0 { 1s } else { 9h }
    Batch { name: "job{at}", work: if at == 0 { 60s } else { 30s }, due_in, crew: Crew { size: 1 } }
  })

  (outcome, _) = tasks.all(
    () => run_night(Machine(batches)),
    () => {
      _ = tasks.sleep(100ms * opened_after + 10ms)
      for at, user in users { user.begin(100 + at) }
      var longest = [0s; 3], so_far = [0s; 3]
      for _ in 0..250 {
        _ = tasks.sleep(100ms)
        for at in 0..3 {
          so_far[at] = if is_paused(100 + at) { so_far[at] + 100ms } else { 0s }
          longest[at] = max(longest[at], so_far[at])
        }
      }

      for at in 1..3 {
        is_sharing = [0, 1, 2].any(other => other != at and users[at].could_wait_with(users[other]))
        expect if is_sharing { longest[at] <= 300ms } else { longest[at] > 3s }
        expect is_sharing == Stdout.out.utf8_lossy()
          .lines()
          .any(line => line.contains("share a lock") and line.contains("job{at}"))
      }
    },
  )
  expect outcome.late_jobs() == ["job0"]
}

// South and west hold locks on one file, which those two processes took. South has the most time to
// spare, so it's the first to be asked.
fn with_lock(locked_by: [Int], west_work: Duration = 200s, processors: Size = 1) -> Machine {
  open_files([0, 1].map(at => FakeDescriptor { pid: 101 + at, locked_by: locked_by[at] }))
  batches = [
    batch("north", 90s, 140s),
    batch("south", 200s, 9h),
    batch("west", west_work, 8h),
    batch("east", 200s, 7h),
  ]
  Machine(batches, Hardware { processors })
}

test "jobs that share a lock are warned of once, unless pauses are off, and another job gives" {
  pause = each(3.75s, 0s)
  outcome = run_night(with_lock([101, 102], processors: 2), Options { pause })
  warning = "warning: south, west won't be paused while they share a lock on a file\n"
  expect outcome.log.count("lock") == outcome.log.count(warning) == if pause > 0s { 1 } else { 0 }
  expect outcome.log.contains("pausing east") == (pause > 0s)
  expect not outcome.log.contains("pausing south") and not outcome.log.contains("pausing west")
  expect Process.sent_signals.count(signal => signal.pid == 101 and signal.what is :stop) <= 1
}

test "a job is paused once the other that shared its lock has ended" {
  log = run_night(with_lock([101, 102], west_work: 20s)).log
  (earlier, later) = log.cut_text("west finished")
  expect earlier.contains("share a lock") and not earlier.contains("pausing south")
  expect later?.contains("pausing south") == true
}

test "a lock that jobs have inherited from their launcher doesn't spare them" {
  log = run_night(with_lock([9, 9])).log
  expect log.contains("pausing south") and log.contains("pausing west") and not log.contains("lock")
}

test "a job that shares a lock is still lowered" {
  open_files([FakeDescriptor { pid: 101, locked_by: 101 }, FakeDescriptor { pid: 102 }])
  batches = [
    Batch { ..hopeless_north(), confined_to: 1 },
    Batch { ..batch("south", 100s, 3000s), confined_to: 1 },
    Batch { ..batch("west", 100s, 3000s), kept_off: 1 },
  ]
  machine = Machine(batches, Hardware { processors: 2 })
  (outcome, _) = tasks.all(
    () => run_night(machine, Options { ..by_the_second, floor: 6 }),
    () => {
      _ = tasks.sleep(22s)
      expect niceness(101) == 6

      // Until west ends, south's only pause is the one in which the lock was found.
      _ = tasks.sleep(77s)
      expect Process.sent_signals.map(signal => signal.pid) == [101, 101]
    },
  )
  expect outcome.log.count("south, west won't be paused while they share a lock") == 1
  expect Exec.calls.filter(words => words[0] == "renice").map(words => words[2..].join(" "))
    == ["3 --pid 101", "6 --pid 101"]
}
