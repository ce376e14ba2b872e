// The file in which a job reports how many records it has completed.
import io

// A job that rewrites its file leaves it `empty` for a moment, which isn't a fault.
pub type Progress = count(done: Size, written: Moment) | empty | unreadable(why: Text)

// This is room for a count and some whitespace. It keeps a wrong path from filling the memory.
const max_bytes = 4096

pub fn read(path: Path) -> Progress {
  read_count(path) catch e { :unreadable(e.unquoted()) }
}

// This doesn't use `io.read`, which gives up on a file that a fast job never stops changing.
fn read_count(path: Path) -> Progress {
  file = io.open(path)
  if file.stat().kind is not :file { fail file.error(:not_file) }
  var buffer = List.filled(max_bytes + 1, u8(0))
  size = file.read_at(0, edit buffer)
  if size > max_bytes { fail file.error(:too_large) }
  contents = buffer[..size].trim()
  if contents.is_empty() { return :empty }
  done = parse_count(contents) else return :unreadable("{path.display()} doesn't hold a count")
  :count(done, file.stat().modified.moment())
}

fn parse_count(contents: [u8]) -> Size? { Size.of(try contents.parse_digits(10)) }
