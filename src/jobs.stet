// The jobs file, in which the operator lists the running jobs and their deadlines.
import io
import json { Json }

// Process 1 is every process's ancestor, so it can't be a job.
pub type Pid = Int where it > 1, "must be above 1"
type Name = Text where is_name(it), "can't be blank or have control characters"
type Records = Int where it > 0, "must be at least 1"

// `progress` is the file in which the job reports how many of its `records` it has completed.
pub data Job is Json { name: Name, pid: Pid, due: Moment, records: Records, progress: Path }

fn is_name(name: Str) -> Bool {
  not name.is_blank() and not name.char_list().any(char => char.is_unsafe_to_print())
}

// A file that can't be found yet goes by its spelling. It's warned of when it's read.
fn file_of(job: Job) -> Text {
  io.real_path(job.progress) catch _ { job.progress.display() }
}

// Returns what's wrong with the list as a whole, if anything.
pub fn problem(jobs: [Job]) -> Text? {
  if jobs.is_empty() { return "there are no jobs" }
  files = jobs.map(job => file_of(job))
  for at, job in jobs {
    for earlier_at, earlier in jobs[..at] {
      if earlier.name == job.name { return "two jobs are named {job.name}" }
      if earlier.pid == job.pid { return "{earlier.name} and {job.name} have the same pid" }
      if files[earlier_at] == files[at] {
        return "{earlier.name} and {job.name} have the same progress file"
      }
    }
  }

  none
}
