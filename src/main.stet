// meter-batches run JOBS
import cli
import io
import settings
import system
import ./jobs { Job }

// Slows the batch jobs that have time to spare when another falls behind.
type Command =
  | run(jobs: cli.File)  // look after the jobs in a file until they end

Command is cli.Cli

fn load_jobs() -> List<Job> {
  settings.load(() => {
    :run(file) = cli.given<Command>()
    settings.read_json<List<Job>>(file.path())
  })
}

fn give_up(message: Str) -> u8 {
  io.report(2, "meter-batches: {system.unquoted_line(message)}")
}

fn main() -> u8 {
  _ = cli.read<Command>("meter-batches") catch e { return cli.report(e) }
  listed = load_jobs() catch e { return give_up("{e}") }
  if jobs.problem(listed) is some(problem) { return give_up(problem) }
  for job in listed { Console.print("{job.name} is due at {job.due}") }
  0
}
