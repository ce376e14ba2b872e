// The file in which a job reports how many records it has completed.
import io

// A job that rewrites its file leaves it `empty` for a moment, which isn't a fault. An `outdated`
// count was left there by an earlier run.
pub type Progress =
  | count(done: Size, written: Moment)
  | outdated(done: Size, written: Moment)
  | empty
  | unreadable(why: Text)

// Nothing records when a job started once it has ended, so then there's only its deadline to go by.
pub type Run = started(at: Moment) | ended(due: Moment)

// Some disks keep a file's time only to two seconds.
fn Run.is_after(self, written: Moment) -> Bool {
  match self {
    :started(at) => at - written > 2s
    :ended(due) => due - written >= 24h
  }
}

pub spec fn could_have_written(run: Run, written: Moment) -> Bool {
  match run {
    :started(at) => written.micros() >= at.micros() - 2_000_000
    :ended(due) => written.micros() > due.micros() - 24 * 3600 * 1_000_000
  }
}

// This is room for a count and some whitespace. It keeps a wrong path from filling the memory.
const max_bytes = 4096

pub fn read(path: Path, run: Run) -> Progress {
  claim if result is :count(_, written) { could_have_written(run, written) }
  claim if result is :outdated(_, written) { not could_have_written(run, written) }

  read_count(path, run) catch e { :unreadable(e.unquoted()) }
}

// This doesn't use `io.read`, which gives up on a file that a fast job never stops changing.
fn read_count(path: Path, run: Run) -> Progress {
  // The time is read first, or the job's first write could lend its time to last night's count.
  claim before io.File.stat(_) { not io.File.read_at called }

  file = io.open(path)
  stat = file.stat()
  if stat.kind is not :file { fail file.error(:not_file) }
  var buffer = List.filled(max_bytes + 1, u8(0))
  size = file.read_at(0, edit buffer)
  if size > max_bytes { fail file.error(:too_large) }
  contents = buffer[..size].trim()
  if contents.is_empty() { return :empty }
  done = parse_count(contents) else return :unreadable("{path.display()} doesn't hold a count")
  written = stat.modified.moment()
  if run.is_after(written) { :outdated(done, written) } else { :count(done, written) }
}

fn parse_count(contents: [u8]) -> Size? { Size.of(try contents.parse_digits(10)) }
