import zone
import ./fake_proc { FakeTask }
import ./proc { Nice, State, Times }
import ./report
import ./snapshot { Thread }

const no_processes = Table { stats: Map() }

// A job with a thread in each of these states, at that priority. The first one does all the work.
fn snapshot_of(threads: [(State, Nice)], times: Times) -> Snapshot {
  var job = Snapshot { processes: [], threads: [], cpu: times.ran }
  for id, (state, nice) in threads {
    job.threads.push(Thread {
      pid: 100,
      id,
      group: :top,
      stat: proc.Stat { ..FakeTask { pid: 100, nice }.stat(), state },
      times: if id == 0 { times } else { Times { ran: 0s, waited: 0s } },
      allowed: Set.of([0]),
    })
  }

  job
}

fn Tracker.run(edit self, ran: Duration, waited: Duration, threads: [(State, Nice)]) {
  had = @snapshot.threads[0].times
  times = Times { ran: had.ran + ran, waited: had.waited + waited }
  @add_round(
    snapshot_of(threads, times),
    :count(times.ran / 10ms, Clock.now()),
    no_processes,
    4s,
    none,
  )
}

fn Tracker.outlook_now(self) -> Outlook { @outlook(Clock.now(), Rivals([@latest.place], 0.0)) }

// A job that has had half of a processor for some rounds.
fn measured(threads: [(State, Nice)] = [(:runnable, 0)], rounds: Int = 6) -> Tracker {
  job = Job { name: "north", pid: 100, due: Clock.now() + 1h, records: 9000, progress: "./north" }
  first = snapshot_of(threads, Times { ran: 0s, waited: 0s })
  var tracked = Tracker.new(job, ProcessId { pid: 100, start_time: 7 }, first, :empty, no_processes)
  for _ in 0..rounds { tracked.run(2s, 2s, threads) }
  tracked
}

test "a job's priority is that of its most favored thread, so none drops by more than a step" {
  expect measured([(:runnable, 5), (:sleeping, -2), (:sleeping, 19)]).outlook_now().nice == -2
}

test "a job has no forecast if even one of its processes has been stopped" {
  state = each(State.sleeping, :stopped)
  seen = measured([(:runnable, 0), (state, 0)]).outlook_now()
  expect (seen.forecast is none) == (state is :stopped) and seen.is_stopped == (state is :stopped)
}

test "a job can't be paused while all its threads are asleep" {
  state = each(State.sleeping, :runnable)
  seen = measured([(:sleeping, 0), (state, 0)]).outlook_now()
  expect seen.can_pause == (state is :runnable)
}

test "a job that has just blocked shows it in the latest round" {
  var tracked = measured()
  tracked.run(100ms, 100ms, [(:sleeping, 0)])
  seen = tracked.outlook_now()
  expect seen.pace.bottleneck == :contention and seen.latest_bottleneck == :elsewhere
}

test "once a job is lowered, it's judged by what it has had since then with nobody paused" {
  var tracked = measured()
  tracked.note_lowered()
  threads: List<(State, Nice)> = [(:runnable, 3)]
  tracked.note_resumed(snapshot_of(threads, Times { ran: 13.875s, waited: 13.125s }), 3s)
  tracked.run(2s, 2s, threads)
  forecast = tracked.outlook_now().forecast else panic("it has been measured")
  expect forecast.needs == forecast.work * 2
    and forecast.needs_at_worst == forecast.work_at_worst * 8
}

test "a job that comes to a halt is warned of within five rounds, whatever it did before" (
  was_working: List<Bool>,
) {
  var tracked = measured(rounds: 0)
  for is_working in was_working + [false; 5] {
    time = if is_working { 2s } else { 0s }
    tracked.run(time, time, [(:sleeping, 0)])
  }

  now = report.Now { at: Clock.now(), zone: zone.Zone.new_utc() }
  seen = tracked.outlook_now()
  expect (report.trouble(seen, true, now) is none) == seen.is_complete()
}

test "a job can be paused again once its lock is its own, but not once Linux has refused" {
  var tracked = measured()
  is_refused = each(false, true)
  tracked.note_lock(SharedLock { names: ["north", "east"] })
  tracked.note_lock(SharedLock { names: ["north", "west"] })
  tracked.note_lock(SharedLock { names: ["south", "east"] })
  if is_refused { tracked.give_up_pausing(:denied) }
  tracked.review_obstacles(Set.of(["north", "west"]))
  expect tracked.obstacles.last() == :shared_lock(SharedLock { names: ["north", "west"] })
  expect not tracked.outlook_now().can_pause
  tracked.review_obstacles(Set.of(["north", "east"]))
  expect tracked.outlook_now().can_pause == not is_refused
}
