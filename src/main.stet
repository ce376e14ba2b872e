// meter-batches run JOBS [OPTIONS]
import cli
import exec
import io
import settings
import sockets
import system
import tasks
import unix { Process }
import ./alerts
import ./jobs { Job }
import ./linux
import ./night
import ./pauses
import ./policy { Rules, Span }
import ./proc { Nice }
import ./processes { ProcessId }
import ./priorities
import ./slowing

// There's no way to slow a process but the one that night's claims are about.
claim never uses pauses.pause except [slowing.slow_jobs]
claim never uses priorities.lower except [slowing.slow_jobs]
claim never uses slowing.slow_jobs except [night.Night.respond]
claim never uses pauses.send except [pauses.pause, pauses.resume]
claim never uses unix.ProcessControl except [pauses.send]
claim never uses priorities.renice except [priorities.lower]

// Programs are started in just three places.
claim never uses Exec.spawn except [pauses.start_waker, priorities.renice, alerts.run_once]

// Slows the batch jobs that have time to spare when another falls behind.
type Command =
  | run(jobs: cli.File, Options)  // look after the jobs in a file until they end
  | wake(after: Duration, processes: List<ProcessId>)  // used by run, to end a pause if it's killed

data Options {
  floor: Nice?,  // the lowest priority to give a job, as a niceness (default: lower none)
  margin: Span = 10m,  // how long before its deadline a job should finish
  pause: Span?,  // how long a pause lasts, or 0s for none (default 3/4 of the interval, up to 5s)
  interval: Interval = 5s,  // how often to measure the jobs
  report: Span = 10m,  // how often to print the forecasts and repeat a warning
  look_ahead: Bool,  // allow in each forecast for the jobs that will finish before it
  alert: cli.File?,  // a program to run for each warning, with the log's line as its argument
} where (@pause else 0s) <= longest_pause(@interval), "--pause can be at most 3/4 of --interval"

Command is cli.Cli

Options is cli.Cli {
  floor as "--floor NICE"
  margin as "--margin DURATION"
  pause as "--pause DURATION"
  interval as "--interval DURATION"
  report as "--report DURATION"
  look_ahead as "--look-ahead"
  alert as "--alert PROGRAM"
}

// Linux's counts are too coarse for a shorter interval.
type Interval = Duration where it >= 200ms, "must be at least 200ms"

// A paused job has to run for some of each round, or its forecast couldn't be kept up to date.
fn longest_pause(interval: Duration) -> Duration { interval / 4 * 3 }

fn Options.rules(self) -> Rules {
  Rules {
    margin: @margin,
    pause: @pause else min(longest_pause(@interval), 5s),
    floor: @floor,
    looks_ahead: @look_ahead,
  }
}

fn load_jobs() -> List<Job> {
  settings.load(() => {
    :run(file, _) = cli.given<Command>() else panic("only run reads a jobs file")
    settings.read_json<List<Job>>(file.path())
  })
}

fn give_up(message: Str) -> u8 {
  io.report(2, "meter-batches: {system.unquoted_line(message)}")
}

fn run(options: Options) -> u8 {
  // The limits that the user gave hold for the whole night.
  claim before priorities.lower(_, nice, floor) { options.floor == floor and nice <= floor }
  claim before pauses.pause(_, length) {
    0s < length
      and length.micros() * 4 <= options.interval.micros() * 3
      and if options.pause is some(given) { length == given } else { length <= 5s }
  }

  claim before night.run(_, _, _, rules, _) {
    rules.margin == options.margin and rules.looks_ahead == options.look_ahead
  }

  // No night begins if one job is a part of another, or has the controller in it.
  claim before night.run(listed, all, _, _, _) {
    any processes.Table.overlap(checked, given, own_pid) returned problem {
      problem is none
        and identical(checked, all)
        and identical(given, listed)
        and Process.pid returned own_pid
    }
  }

  alert = options.alert?.path()
  if alert is some(program) and alerts.problem(program) is some(problem) { return give_up(problem) }
  listed = load_jobs()
  linux.check_kernel()
  all = linux.process_table()
  if (jobs.problem(listed) else all.overlap(listed, Process.pid())) is some(problem) {
    return give_up(problem)
  }

  schedule = night.Schedule { interval: options.interval, report_every: options.report }
  verdict = night.run(listed, all, schedule, options.rules(), alert)
  if verdict.has_lost_lines or verdict.has_failed_alerts { return 2 }
  if verdict.is_all_on_time { 0 } else { 1 }
}

// A signal that asks the program to end cancels the work, which then resumes what's paused.
fn until_signal(work: fn() -> u8) -> u8 {
  (exit_code, received) = sockets.until_signal([:int, :term, :hup, :quit], 5s, work)
  if received is some(signal) { Signals.exit_with_signal(signal) }
  exit_code
}

fn main() -> u8 {
  command = cli.read<Command>("meter-batches") catch e { return cli.report(e) }
  until_signal(() => match command {
    // A signal also makes the calls that are under way fail, which isn't worth reporting.
    :run(_, options) => run(options) catch e {
      if tasks.is_canceled() { 2 } else { give_up("{e}") }
    }
    :wake(after, targets) => if pauses.wake(targets, after) { 0 } else { 1 }
  })
}
