// The forecasts with --look-ahead. deadlines.tests checks that they make no job late.
import unix { Process }
import ../fake_machine { Batch, Feed, Hardware, Machine }
import ../fake_proc { FakeTask, put }
import ../night {
  Options, Outcome, Row, batch, by_the_second, looking_ahead, run_night, seconds_at,
}
import ./setups { Autogroup, TensOfSeconds }

with night

fn is_about(seconds: Int, expected: Int) -> Bool { (seconds - expected).abs() <= 1 }

fn Outcome.first_warned_of(self, name: Str) -> Int? {
  line = try @log.lines().first_where(line => line.contains("warning: {name} is forecast to be"))
  seconds_at(line.cut(' ').0)
}

test "a job that will have the processor to itself in time isn't warned of or helped" {
  outcome = run_night(Machine([batch("north", 10s, 40s), batch("south", 30s, 50s)]), looking_ahead)
  rows = outcome.rows("south")
  expect rows[0] == Row {
    waits_for: "processors",
    finish: 40,
    outlook: "9.9s to spare",
    at_this_share: "10.0s late",
  }

  expect rows.all(row => is_about(row.finish, 40))
  expect outcome.is_all_on_time and not outcome.log.contains("warning")
  expect Process.sent_signals.is_empty()
}

test "without looking ahead, a job is helped though it will have the processor to itself in time" {
  log = run_night(Machine([batch("north", 10s, 40s), batch("south", 30s, 50s)]), by_the_second).log
  expect log.contains("pausing north at times, to help south") and not log.contains("at this share")
}

test "a job that looks late at this share is paused for one with an early deadline" {
  outcome = run_night(Machine([batch("north", 15s, 26s), batch("south", 30s, 58s)]), looking_ahead)
  expect outcome.log.contains("pausing south") and not outcome.log.contains("warning: south")
  expect outcome.is_all_on_time and outcome.jobs[1].finished_after is some(time) and time <= 47s
  expect outcome.rows("south").size > 35
  expect outcome.rows("south").all(row => is_about(row.finish, 45))
}

test "a job isn't lowered if it couldn't afford that with no gain from looking ahead" {
  options = Options { ..looking_ahead, pause: 0s, floor: 10 }
  outcome = run_night(Machine([batch("north", 15s, 26s), batch("south", 30s, 90s)]), options)
  expect Exec.calls.is_empty() and not outcome.is_all_on_time
  expect outcome.jobs[0].finished_after == 30s
}

test "a program that isn't listed takes its part of what's freed in its group, and never ends" {
  (kept_off, groups, finish) = each(
    (0, [0, 0, 0], 70),
    (1, [0, 0, 0], 60),
    (0, [1, 1, 2], 80),
    (0, [1, 2, 1], 60),
    (0, [1, 2, 3], 70),
  )

  north = Batch { ..batch("north", 10s), confined_to: kept_off + 1, kept_off, autogroup: groups[0] }
  south = Batch { ..batch("south", 30s), confined_to: 1, autogroup: groups[1] }
  busy = Batch { ..south, name: "busy", work: 50s, is_listed: false, autogroup: groups[2] }
  outcome = run_night(Machine([north, south, busy], Hardware { processors: 2 }), looking_ahead)
  expect outcome.rows("south").all(row => is_about(row.finish, finish))
  expect outcome.jobs[1].finished_after is some(time) and is_about(time.seconds(), finish)
}

test "a program that can't be read doesn't end the night" {
  put(FakeTask { pid: 7 })
  Fs.write_file("/proc/7/task/7/schedstat", "nonsense")
  expect run_night(Machine([batch("north", 5s)]), looking_ahead).is_all_on_time
}

test "time that's freed in a session stays there while a job waits there" {
  south = Batch { ..batch("south", 30s), autogroup: 1 }
  outcome = run_night(Machine([batch("north", 5s), batch("east", 40s), south]), looking_ahead)
  for (name, finish) in [("north", 20), ("south", 60), ("east", 75)] {
    expect outcome.rows(name).all(row => is_about(row.finish, finish))
  }
}

test "a job with no progress file isn't counted on to end" {
  north = Batch { ..batch("north", 10s, 40s), has_progress_file: false }
  outcome = run_night(Machine([north, batch("south", 30s, 50s)]), looking_ahead)
  expect outcome.rows("south")[0].finish == 60
  expect outcome.log.contains("09:00:05 warning: south is forecast to be 10.0s late")
}

test "a job that's wrapping up isn't counted on to end, unless it exits after a moment" {
  (wrap_up, warned_at) = each<(Duration, Int?)>((125ms, none), (30s, 40))
  north = Batch { ..batch("north", 20s), wrap_up }
  machine = Machine([north, batch("south", 60s, 100s)])
  options = Options { ..looking_ahead, interval: 5s, report_every: 10m }
  expect run_night(machine, options).first_warned_of("south") == warned_at
}

test "when a job slips, one that counted on it is warned of" {
  north = Batch { ..batch("north", 10s, 40s), stall: 30s }
  outcome = run_night(Machine([north, batch("south", 30s, 50s)]), looking_ahead)
  expect outcome.first_warned_of("south") is some(seconds) and 10 < seconds <= 25
}

test "a job never gains beyond its speed alone" {
  outcome = run_night(
    Machine([batch("north", 10s), batch("east", 10s), batch("south", 30s)], Hardware {
      processors: 2,
    }),
    looking_ahead,
  )
  expect outcome.rows("south")[0].finish < 45
  expect outcome.rows("south").all(row => row.finish >= 29)
}

test "a job that waits for a feed gains nothing" {
  south = Batch { ..batch("south", 5s), feed: Feed { period: 4 } }
  rows = run_night(Machine([batch("north", 10s), south]), looking_ahead).rows("south")
  expect rows.size > 10 and rows.all(row => row.outlook == row.at_this_share)
}

test "on one processor, each job ends when it was first forecast to" (
  drawn: [(TensOfSeconds, Autogroup); 4],
  is_last_listed: Bool,
) {
  set_time_limit(120s)
  var batches = List.filled_by(4, at => {
    Batch { ..batch("job{at}", 1s + 1s * drawn[at].0), autogroup: drawn[at].1 }
  })

  if not is_last_listed {
    batches[3] = Batch { ..batches[3], work: 30s, is_listed: false }
  }

  outcome = run_night(Machine(batches), looking_ahead)
  for job in outcome.jobs {
    time = job.finished_after else panic("all jobs end")

    // Each job may leave a part of its last step unused.
    expect outcome.rows(job.batch.name).all(row => (row.finish - time.seconds()).abs() <= 2)
  }
}
