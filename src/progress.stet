// The file in which a job reports how many records it has completed.
import io

// A job that rewrites its file leaves it `empty` for a moment, which isn't a fault.
pub type Progress = count(done: Size, written: Moment) | empty | unreadable(why: Text)

// This is room for a count and some whitespace. It keeps a wrong path from filling the memory.
const max_bytes = 4096

pub fn read(path: Path) -> Progress {
  read_count(path) catch e { :unreadable(e.unquoted()) }
}

fn read_count(path: Path) -> Progress {
  contents = io.read(path, max_bytes)
  if contents.trim().is_empty() { return :empty }
  done = parse_count(contents) else return :unreadable("{path.display()} doesn't hold a count")
  stat = io.stat(path) else fail io.error(path, :missing)
  :count(done, stat.modified.moment())
}

fn parse_count(contents: [u8]) -> Size? { Size.of(try contents.trim().parse_digits(10)) }
