// meter-batches run JOBS [OPTIONS]
import cli
import io
import settings
import sockets
import system
import tasks
import unix { Process }
import ./jobs { Job }
import ./linux
import ./night
import ./pauses
import ./processes { ProcessId }

// Slows the batch jobs that have time to spare when another falls behind.
type Command =
  | run(jobs: cli.File, Options)  // look after the jobs in a file until they end
  | wake(after: Duration, processes: List<ProcessId>)  // used by run, to end a pause if it's killed

data Options {
  interval: Interval = 5s,  // how often to measure the jobs
  report: Period = 10m,     // how often to print the forecasts and repeat a warning
}

Command is cli.Cli

Options is cli.Cli {
  interval as "--interval DURATION", report as "--report DURATION"
}

// Linux's counts are too coarse for a shorter interval.
type Interval = Duration where it >= 200ms, "must be at least 200ms"
type Period = Duration where it >= 0s, "can't be negative"

fn load_jobs() -> List<Job> {
  settings.load(() => {
    :run(file, _) = cli.given<Command>() else panic("only run reads a jobs file")
    settings.read_json<List<Job>>(file.path())
  })
}

fn give_up(message: Str) -> u8 {
  io.report(2, "meter-batches: {system.unquoted_line(message)}")
}

fn run(options: Options) -> u8 {
  listed = load_jobs()
  linux.check_kernel()
  all = linux.process_table()
  if (jobs.problem(listed) else all.overlap(listed, Process.pid())) is some(problem) {
    return give_up(problem)
  }

  schedule = night.Schedule { interval: options.interval, report_every: options.report }
  if night.run(listed, all, schedule) { 0 } else { 1 }
}

fn run_until_signal(options: Options) -> u8 {
  (exit_code, received) = sockets.until_signal([:int, :term, :hup, :quit], 5s, () => {
    // A signal also makes the calls that are under way fail, which isn't worth reporting.
    run(options) catch e {
      if tasks.is_canceled() { 2 } else { give_up("{e}") }
    }
  })

  if received is some(signal) { Signals.exit_with_signal(signal) }
  exit_code
}

fn main() -> u8 {
  match cli.read<Command>("meter-batches") catch e { return cli.report(e) } {
    :run(_, options) => run_until_signal(options)
    :wake(after, targets) => if pauses.wake(targets, after) { 0 } else { 1 }
  }
}
