// Writes the log to standard output. A line that can't be written is lost, and the next is tried.
import io
import system { FsError }
import tasks

// `failure` is why the latest line was lost, if it was.
pub type Logbook {
  pub readonly failure: FsError? = none,
  pub readonly has_lost_lines: Bool = false,
}

pub fn Logbook.new() -> Logbook { Logbook {} }

pub fn Logbook.write(edit self, line: Str) {
  claim succeeds and io.write_stdout.calls.size == 1
  claim (@failure is none) == io.write_stdout returned _
  claim @has_lost_lines == (old @has_lost_lines or @failure is not none)
  claim before io.print_error(_) { not old @has_lost_lines }

  // A disk that filled up may have taken a part of the last line.
  gap = if @failure is none | some(:closed) { "" } else { "\n" }
  @failure = none
  io.write_stdout("{gap}{line}\n") catch e {
    // A signal also makes a write fail, which isn't worth reporting.
    if not @has_lost_lines and not tasks.is_canceled() {
      io.print_error(
        "meter-batches: the log can't be written, but the jobs are still looked after: {e.reason}"
      )
    }

    @failure = e.reason
    @has_lost_lines = true
  }
}
