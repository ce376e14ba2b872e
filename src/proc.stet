// The formats of the files in /proc, as proc(5) describes them. A parser returns none for text
// that isn't in its format.

// A larger number is a lower priority.
pub type Nice = Int where -20 <= it <= 19, "must be from -20 to 19"

// The numbers of some processors.
pub type Cpus = Set<Int>

pub type State = runnable | stopped | exited | sleeping

// The stat file of a process or a thread. `cpu` includes the `children_cpu` of those that it has
// waited for, and `processor` is the one that it last ran on. `group` is its process group, and
// `foreground` is the one that has its terminal, or -1.
pub data Stat {
  state: State,
  parent: Int,
  group: Int,
  session: Int,
  foreground: Int,
  cpu: Duration,
  children_cpu: Duration,
  nice: Nice,
  threads: Int,
  start_time: Int,
  processor: Int,
}

// How long a thread has spent on a processor, and in the queue for one.
pub data Times { ran: Duration, waited: Duration }

pub fn Times.awake(self) -> Duration { @ran + @waited }

// Linux reports times in hundredths of a second (USER_HZ), whatever its own timer's rate.
pub const tick = 10ms

table state_of(letter: Str) -> State {
  "R"        => :runnable
  "T" or "t" => :stopped
  "Z" or "X" => :exited
  else       => :sleeping
}

pub fn parse_stat(text: Str) -> Stat? {
  // Field 2 is the program's name in parentheses, and may itself have any characters.
  (_, some(after_name)) = text.cut_last(')') else return none
  fields = after_name.words().list()
  children_cpu = try user_and_system(fields, 16)
  Stat {
    state: state_of(try fields.first()),
    parent: try stat_field(fields, 4),
    group: try stat_field(fields, 5),
    session: try stat_field(fields, 6),
    foreground: try stat_field(fields, 8),
    cpu: (try user_and_system(fields, 14)) + children_cpu,
    children_cpu,
    nice: try Nice.of(try stat_field(fields, 19)),
    threads: try stat_field(fields, 20),
    start_time: try stat_field(fields, 22),
    processor: try stat_field(fields, 39),
  }
}

// Fields are numbered as in proc(5), and `fields` begins at the third.
fn stat_field(fields: [Str], number: Size) -> Int? { (try fields.get(number - 3)).to_int() }

fn user_and_system(fields: [Str], first: Size) -> Duration? {
  tick * (try stat_field(fields, first)) + tick * (try stat_field(fields, first + 1))
}

// A process whose first thread has exited is shown as a zombie, though its others may be running.
pub fn Stat.has_ended(self) -> Bool { @state is :exited and @threads <= 1 }

pub fn parse_schedstat(text: Str) -> Times? {
  [ran, waited, ..] = text.words().list() else return none
  Times { ran: try nanoseconds(ran), waited: try nanoseconds(waited) }
}

fn nanoseconds(digits: Str) -> Duration? { 1us * ((try digits.parse_digits(10)) / 1000) }

// Returns those of the `online` processors that a thread's status file says it may run on.
pub fn parse_allowed(status: Str, online: Cpus) -> Cpus? {
  list = try status.lines().filter_map(line => line.strip_prefix("Cpus_allowed_list:")).last()
  var allowed = Cpus()
  for range in list.trim().split(',') {
    (first, last) = range.cut('-')
    low = try first.parse_digits(10)
    high = try (last else first).parse_digits(10)
    allowed.add_all(online.filter(cpu => low <= cpu <= high))
  }

  allowed
}

// Returns how long each online processor has had nothing to run, from /proc/stat.
pub fn parse_idle(text: Str) -> Map<Int, Duration>? {
  var idle_times = Map<Int, Duration>()
  for line in text.lines() {
    [name, _, _, _, idle, io_wait, ..] = line.words().list() else continue
    cpu = name.strip_prefix("cpu")?.parse_digits(10) else continue
    idle_times[cpu] = tick * (try idle.parse_digits(10)) + tick * (try io_wait.parse_digits(10))
  }

  if idle_times.is_empty() { none } else { idle_times }
}

// Returns how long each processor was idle between two of those readings. One may have just come
// online, and its count of waits for a disk can go back.
pub fn idle_between(earlier: Map<Int, Duration>, later: Map<Int, Duration>) -> Map<Int, Duration> {
  var added = Map<Int, Duration>()
  for cpu, total in later {
    if earlier.get(cpu) is some(had) { added[cpu] = max(total - had, 0s) }
  }

  added
}

// Returns the path of the control group that sets a process's share of the processors, and whether
// it's in the unified hierarchy. A kernel with no control groups has everything at the top.
pub fn parse_cgroup(text: Str) -> (Str, Bool) {
  var unified: Str = "/"
  for line in text.lines() {
    (_, some(rest)) = line.cut(':') else continue
    (controllers, some(path)) = rest.cut(':') else continue
    if controllers.split(',').has("cpu") { return (path, false) }
    if controllers.is_empty() { unified = path }
  }

  (unified, true)
}

// What a descriptor is open on, and the locks that are held through it. Each is as Linux words it,
// with its kind, its range and the process that took it.
pub data OpenFile { mount: Int, inode: u64, locks: List<Text> }

// Linux gives no inode before version 5.14.
pub fn parse_fdinfo(text: Str) -> OpenFile? {
  var mount: Int? = none, inode: u64? = none, locks = List<Text>()
  for line in text.lines() {
    words = line.words().list()
    match words {
      ["mnt_id:", id] => mount = id.to_int()
      ["ino:", number] => inode = number.to_u64()
      ["lock:", _, ..] => locks.push(words[2..].join(" "))
      else => {}
    }
  }

  OpenFile { mount: try mount, inode: try inode, locks }
}

// Returns the device of each mount, by its id.
pub fn parse_mountinfo(text: Str) -> Map<Int, Text> {
  var devices = Map<Int, Text>()
  for line in text.lines() {
    [id, _, device, ..] = line.words().list() else continue
    devices[id.to_int() else continue] = device
  }

  devices
}
