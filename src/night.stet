// The loop that looks at the jobs in each round, until they've all ended.
import io
import system
import tasks
import zone { Zone }
import ./capacity { Capacity }
import ./fit
import ./glances { Seen }
import ./jobs { Job }
import ./looks { Look, Reading, Subject }
import ./meter
import ./outlook { Outlook }
import ./pauses
import ./policy { Order, Rules }
import ./priorities
import ./proc { Nice }
import ./processes { ProcessId, Table }
import ./progress { Progress }
import ./report { Notice, Now }
import ./tracker { Tracker }

pub data Schedule { interval: Duration, report_every: Duration }

// `all` has the machine's processes at the last look.
type Night {
  schedule: Schedule,
  rules: Rules,
  zone: Zone,
  capacity: Capacity,
  start: MonotonicTime,
  last_look: MonotonicTime,
  look_took: Duration,
  all: Table,
  next_summary: MonotonicTime,
  trackers: List<Tracker> = [],
  last_said: Map<Text, MonotonicTime> = Map(),
  is_all_on_time: Bool = true,
}

// Returns whether every job finished on time. A cancel ends it early.
pub fn run(listed: [Job], all: Table, schedule: Schedule, rules: Rules) -> Bool {
  subjects = listed.filter_map(job => Subject { job, root: try all.find(job.pid) })
  first = looks.without_holdup(subjects, 0s, schedule.interval)
  start = first.began
  var night = Night {
    schedule,
    rules,
    zone: zone.local(system.time_zone()),
    capacity: Capacity.new(first.idle),
    start,
    last_look: start,
    look_took: first.took,
    all: first.all,
    next_summary: start + schedule.interval * meter.recent_rounds,
  }

  night.attach(listed, subjects, first.readings)
  while not night.trackers.is_empty() {
    watches = night.trackers.map(tracked => tracked.watch)
    latest = copy night.all
    (_, seen) = tasks.all(
      () => {
        paused = night.round()
        _ = tasks.sleep(schedule.interval - min(paused, rules.pause))
        tasks.cancel_siblings()
      },
      () => glances.until_canceled(watches, latest, schedule.interval),
    )

    if tasks.is_canceled() { return false }
    night.look(seen)
  }

  night.is_all_on_time
}

fn Night.now(self) -> Now { Now { at: Clock.now(), zone: @zone } }

fn Night.say(self, message: Str) { io.write_stdout("{@now().time_in(0s)} {message}\n") }

// Says something at once, and then no more often than the forecasts are printed.
fn Night.notify(edit self, notice: Notice) {
  if @last_said.get(notice.topic) is some(said) and @last_look - said < @schedule.report_every {
    return
  }

  @last_said[notice.topic] = @last_look
  @say(notice.text)
}

// A job may have ended already, as when the controller is started again in the night.
fn Night.attach(edit self, listed: [Job], subjects: [Subject], readings: [Reading]) {
  for at, subject in subjects {
    first = readings[at].snapshot else continue
    @trackers.push(Tracker.new(subject.job, subject.root, first, readings[at].reported))
  }

  for job in listed {
    is_running = @trackers.any(tracked => tracked.job.pid == job.pid)
    if not is_running { @end(job, progress.read(job.progress)) }
  }

  @say("watching {@trackers.size.with_noun("job", "jobs")}")
}

fn Night.end(edit self, job: Job, last: Progress) {
  how = tracker.ending(job, last)
  if not (how is :finished(at) and at <= job.due) { @is_all_on_time = false }
  @say(report.ending(job, how))
}

// `seen` has the round's glances at each job.
fn Night.look(edit self, seen: [Seen]) {
  subjects = @trackers.map(tracked => Subject { job: tracked.job, root: tracked.root })
  Look { began, took, idle, all, readings } =
    looks.without_holdup(subjects, @look_took, @schedule.interval)
  elapsed = began - replace(edit @last_look, began)
  earlier = replace(edit @trackers, [])
  @look_took = took
  @all = all
  for at, each_tracker in take earlier {
    var tracked = each_tracker
    if readings[at].snapshot is some(latest) {
      tracked.add_round(latest, readings[at].reported, elapsed, seen[at])
      @trackers.push(tracked)
    } else {
      @end(tracked.job, readings[at].reported)
    }
  }

  @capacity.add_round(elapsed, idle, @trackers.map(tracked => tracked.latest_use()))
}

// Printing can block for any length of time, and each call of renice can take seconds.
fn Night.is_stale(self) -> Bool { Clock.monotonic() - @last_look > @schedule.interval }

// Returns how much of the round went on a pause.
fn Night.round(edit self) -> Duration {
  now = @now()
  outlooks = @trackers.map(tracked => tracked.outlook(now.at))
  if @last_look >= @next_summary {
    @say(report.summary(outlooks, now))
    @next_summary = @last_look + @schedule.report_every
  }

  for notice in @warnings(outlooks, now) { @notify(notice) }
  if @is_stale() {
    @notify(report.warning("stale", "the controller was held up, so it slows no job this round"))
    return 0s
  }

  for at, job in outlooks {
    edit tracked = @trackers[at]
    if policy.needs_help(job, @rules) { tracked.note_behind() } else { tracked.forget_behind() }
  }

  @slow_jobs(outlooks)
}

// Nothing is printed until the pause is over, so that a full pipe can't delay it or make it longer.
fn Night.slow_jobs(edit self, outlooks: [Outlook]) -> Duration {
  // No job is ever given a priority past the floor.
  claim before priorities.lower(_, nice) { (old @rules).floor is some(floor) and nice <= floor }

  orders = policy.plan(outlooks, @rules, @capacity)
  var messages = List<Text>()
  for at, given in orders {
    if given is some(order) and order.action is :lower(nice) {
      if @is_stale() { break }
      messages.push(@lower_job(at, order.helps, nice))
    }
  }

  is_cut_short = @is_stale()
  paused = if is_cut_short { 0s } else { @pause_jobs(orders) }
  for message in messages { @say(message) }
  if is_cut_short {
    @notify(report.warning("stale", "the controller was held up, so it slows no more this round"))
  }

  paused
}

// Returns the line for the log.
fn Night.lower_job(edit self, at: Size, helps: Size, nice: Nice) -> Text {
  name = @trackers[at].job.name
  priorities.lower(@trackers[at].snapshot.threads, nice) catch priorities.NotLowered(e) {
    @trackers[at].give_up_lowering()
    return "warning: the priority of {name} can't be lowered: {e.why}"
  }

  // Both jobs are measured afresh before any more is done that can't be undone.
  @trackers[at].note_lowered()
  @trackers[helps].forget_behind()
  "lowered {name} to nice {nice}, to help {@trackers[helps].job.name}"
}

fn Night.pause_jobs(edit self, orders: [Order?]) -> Duration {
  var targets = List<ProcessId>()
  for at, order in orders {
    if order?.action is some(:pause) { targets.extend(@trackers[at].snapshot.processes) }
  }

  if targets.is_empty() { return 0s }
  outcome = pauses.pause(targets, @rules.pause) catch e {
    if tasks.is_canceled() { return 0s }
    @notify(report.warning("waker", "no job is paused, as the waker didn't start: {e.why}"))
    return 0s
  }

  for at, given in orders {
    if given is some(order) and order.action is :pause { @record_pause(at, order.helps, outcome) }
  }

  outcome.lasted
}

fn Night.record_pause(edit self, at: Size, helps: Size, outcome: pauses.Outcome) {
  name = @trackers[at].job.name
  own = @trackers[at].snapshot.processes
  if outcome.not_resumed.first_where(((process, _)) => own.has(process)) is some((process, why)) {
    @say("warning: process {process.pid} of {name} couldn't be resumed: {why}")
  }

  if outcome.not_stopped.first_where(((process, _)) => own.has(process)) is some((_, why)) {
    @trackers[at].give_up_pausing()
    @say("warning: {name} can't be paused: {why}")
  } else {
    @trackers[at].add_pause(outcome.lasted)
    @notify(report.pausing(name, @trackers[helps].job.name))
  }
}

fn Night.warnings(self, outlooks: [Outlook], now: Now) -> List<Notice> {
  should_be_measured = @last_look - @start >= @schedule.interval * meter.recent_rounds * 2
  var notices = fit.shortfalls(outlooks, @capacity).map(found => report.cannot_fit(found, now))
  for at, job in outlooks {
    is_unreadable = @trackers[at].progress is :unreadable(_)
    if @trackers[at].progress is :unreadable(why) { notices.push(report.unreadable(job.name, why)) }
    if report.trouble(job, should_be_measured and not is_unreadable, now) is some(notice) {
      notices.push(notice)
    }
  }

  notices
}
