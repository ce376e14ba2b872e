// Makes the files that /proc has for a thread.
import system { FakeDisk }
import ./proc

with Fs, Disk, FileInfo, FileControl = FakeDisk.new()

// It's the first thread of a process, unless it's a `thread_of` another. It's `allowed` to run on
// that many of the first processors, less those that it's `kept_off`, which come first.
// `foreground` is the process group that has its terminal. A process's own time is that of its
// first thread and its `other_threads`, past or present. It has `reaped` that of its children.
pub data FakeTask {
  pid: Int,
  parent: Int = 1,
  group: Int = 50,
  session: Int = 50,
  foreground: Int = -1,
  thread_of: Int? = none,
  state: Text = "R",
  ran: Duration = 0s,
  waited: Duration = 0s,
  other_threads: Duration = 0s,
  reaped: Duration = 0s,
  nice: Int = 0,
  start_time: Int = 7,
  processor: Int = 0,
  allowed: Int = 1,
  kept_off: Int = 0,
}

fn FakeTask.stat_file(self) -> Text {
  "{@pid} (job) {@state} {@parent} {@group} {@session} 0 {@foreground} "
    + "0 0 0 0 0 {(@ran + @other_threads) / 10ms} 0 {@reaped / 10ms} 0 20 {@nice} 1 0 "
    + "{@start_time} {"0 ".repeat(16)}{@processor} {"0 ".repeat(13)}\n"
}

pub fn FakeTask.stat(self) -> proc.Stat { proc.parse_stat(@stat_file()) else panic("it's valid") }

pub fn FakeTask.write_files(self, write: fn(Str, [u8])) {
  stat = @stat_file()
  thread = "/proc/{@thread_of else @pid}/task/{@pid}"
  write("{thread}/stat", stat)
  write("{thread}/schedstat", "{@ran.micros() * 1000} {@waited.micros() * 1000} 1\n")
  write("{thread}/status", "Name:\tjob\nCpus_allowed_list:\t{@kept_off}-{@allowed - 1}\n")
  if @thread_of is none { write("/proc/{@pid}/stat", stat) }
}

// Writes the task's files to the test's FakeDisk.
pub fn put(task: FakeTask) { task.write_files((path, text) => Fs.write_file(path, text)) }

// A file that a process has open, through a `mount` of its own. `locked_by` is the process that
// took the lock that it holds, if any.
pub data FakeDescriptor {
  pid: Int,
  number: Int = 3,
  mount: Int = 30,
  device: Int = 1,
  inode: Int = 77,
  locked_by: Int? = none,
}

pub fn FakeDescriptor.info_file(self) -> (Text, Text) {
  var info = "pos:\t0\nflags:\t02\nmnt_id:\t{@mount}\nino:\t{@inode}\n"
  if @locked_by is some(pid) {
    info.add("lock:\t1: FLOCK  ADVISORY  READ {pid} 08:0{@device}:{@inode} 0 EOF\n")
  }

  ("/proc/{@pid}/fdinfo/{@number}", info)
}

pub fn FakeDescriptor.mountinfo_line(self) -> Text {
  "{@mount} 1 8:{@device} / /disk{@device} rw - ext4 /dev/sda{@device} rw\n"
}

// One processor that's never idle, and the controller's own process.
pub const machine_files: [(Str, Str); 2] = [
  ("/proc/stat", "cpu0 0 0 0 0 0\n"),
  ("/proc/self/schedstat", "0 0 0\n"),
]
