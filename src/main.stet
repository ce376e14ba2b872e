// meter-batches run JOBS
import cli
import io
import settings
import system
import unix { Process }
import ./jobs { Job }
import ./linux

// Slows the batch jobs that have time to spare when another falls behind.
type Command =
  | run(jobs: cli.File)  // look after the jobs in a file until they end

Command is cli.Cli

fn load_jobs() -> List<Job> {
  settings.load(() => {
    :run(file) = cli.given<Command>()
    settings.read_json<List<Job>>(file.path())
  })
}

fn give_up(message: Str) -> u8 {
  io.report(2, "meter-batches: {system.unquoted_line(message)}")
}

fn run(listed: [Job]) -> u8 {
  linux.check_kernel()
  all = linux.process_table()
  if (jobs.problem(listed) else all.overlap(listed, Process.pid())) is some(problem) {
    return give_up(problem)
  }

  online = Set.of(linux.idle_times().keys())
  for job in listed {
    root = all.find(job.pid) else continue
    seen = linux.read_job(all, root, online) else continue
    Console.print("{job.name} has used {seen.cpu}")
  }

  0
}

fn main() -> u8 {
  _ = cli.read<Command>("meter-batches") catch e { return cli.report(e) }
  run(load_jobs()) catch e { give_up("{e}") }
}
