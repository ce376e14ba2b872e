// The loop that looks at the jobs in each round, until they've all ended.
import system
import tasks
import zone
import ./alerts { Failures, Unsent }
import ./announcer { Announcer }
import ./capacity { Capacity }
import ./census { Census }
import ./dangers
import ./events { Event }
import ./fit
import ./glances { Seen }
import ./jobs { Job }
import ./linux
import ./lookahead
import ./looks { Look, Reading, Subject }
import ./meter
import ./outlook { Outlook }
import ./pauses
import ./policy { Rules }
import ./priorities
import ./processes { Table }
import ./progress { Progress }
import ./report { Notice, Now }
import ./rivals { Rivals }
import ./slowing
import ./tracker { Tracker }

pub data Schedule { interval: Duration, report_every: Duration }

pub data Verdict { is_all_on_time: Bool, has_lost_lines: Bool, has_failed_alerts: Bool }

// `all` has the machine's processes at the last look. `booted` is worked out once, so that setting
// the clock back can't make an old count look new. `misses` has a warning for each job that has
// ended late or incomplete. There's a `census` only if the night looks ahead.
type Night {
  schedule: Schedule,
  rules: Rules,
  announcer: Announcer,
  capacity: Capacity,
  census: Census?,
  booted: Moment,
  start: MonotonicTime,
  last_look: MonotonicTime,
  look_took: Duration,
  all: Table,
  next_summary: MonotonicTime,
  trackers: List<Tracker> = [],
  misses: List<Notice> = [],
}
  claim every tracked in @trackers { tracked.agrees_with(@all) }
  claim (@census is not none) == @rules.looks_ahead

// Returns once every job has ended, and so has every run of `alert`. A cancel ends it early.
pub fn run(listed: [Job], all: Table, schedule: Schedule, rules: Rules, alert: Path?) -> Verdict {
  claim before priorities.lower(_, nice, floor) { rules.floor == floor and nice <= floor }
  claim before pauses.pause(_, length) { 0s < length == rules.pause }
  claim never uses Stdout except [Announcer.say]

  subjects = listed.filter_map(job => Subject { job, root: try all.find(job.pid) })
  booted = linux.boot_time()
  others = if rules.looks_ahead { census.active(all, all) } else { [] }
  first = looks.without_holdup(subjects, others, booted, 0s, schedule.interval)
  start = first.began
  var night = Night {
    schedule,
    rules,
    announcer: Announcer(zone.local(system.time_zone()), schedule.report_every, alert is not none),
    capacity: Capacity.new(first.idle),
    census: if rules.looks_ahead { Census.new(pids_of(subjects), first) } else { none },
    booted,
    start,
    last_look: start,
    look_took: first.took,
    all: first.all,
    next_summary: start + schedule.interval * meter.recent_rounds,
  }

  with Unsent = alerts.new_queue(), Failures = alerts.new_queue() {
    failure = alerts.run_beside(alert, () => {
      night.attach(listed, subjects, first.readings)
      night.watch_jobs()
    })

    if tasks.is_canceled() {
      // The limit keeps a full pipe from holding up the exit.
      tasks.uncanceled(100ms, () => night.announcer.say_failed_alerts())
    } else {
      night.announcer.say_failed_alerts()
    }

    if failure is some(e) { fail e }
  }

  Verdict {
    is_all_on_time: night.trackers.is_empty() and night.misses.is_empty(),
    has_lost_lines: night.announcer.log.has_lost_lines,
    has_failed_alerts: night.announcer.has_failed_alerts,
  }
}

fn Night.watch_jobs(edit self) {
  claim before priorities.lower(_, nice, floor) { (old @rules).floor == floor and nice <= floor }
  claim before pauses.pause(_, length) { 0s < length == (old @rules).pause }

  interval = @schedule.interval
  while not @trackers.is_empty() {
    invariant @rules == old @rules

    @announcer.say_failed_alerts()
    watches = @trackers.map(tracked => tracked.watch)
    latest = copy @all
    (_, seen) = tasks.all(
      () => {
        paused = @round(@announcer.now())
        if paused > 0s { @leave_out_pause() }
        _ = tasks.sleep(interval - min(paused, @rules.pause))
        tasks.cancel_siblings()
      },
      () => glances.until_canceled(watches, latest, interval),
    )

    if tasks.is_canceled() { break }
    @look(seen)
  }
}

fn Night.notify(edit self, notice: Notice) { @announcer.notify(notice, @last_look) }

// A job may have ended already, as when the controller is started again in the night.
fn Night.attach(edit self, listed: [Job], subjects: [Subject], readings: [Reading]) {
  proved require looks.are_readings_of(readings, subjects, @all)

  for at, subject in subjects {
    if readings[at].snapshot is some(first) {
      @trackers.push(Tracker.new(subject.job, subject.root, first, readings[at].reported, @all))
    } else {
      @end(subject.job, readings[at].reported)
    }
  }

  for job in listed {
    was_found = subjects.any(subject => subject.job.pid == job.pid)
    if not was_found { @end(job, progress.read(job.progress, :ended(job.due))) }
  }

  @announcer.say(report.watching(@trackers.size))
}

fn Night.end(edit self, job: Job, last: Progress) {
  how = tracker.ending(job, last)
  notice = report.ending(job, how, @announcer.zone)
  if not (how is :finished(at) and at <= job.due) { @misses.push(notice) }
  @notify(notice)
}

fn pids_of(subjects: [Subject]) -> List<Int> { subjects.map(subject => Int(subject.job.pid)) }

fn Night.subjects(self) -> List<Subject> {
  @trackers.map(tracked => Subject { job: tracked.job, root: tracked.root })
}

fn Night.take_look(self, subjects: [Subject]) -> Look {
  others = @census?.followed else []
  looks.without_holdup(subjects, others, @booted, @look_took, @schedule.interval)
}

// What a job can spare, and looking ahead, go by the shares that the jobs have while none is
// paused.
fn Night.leave_out_pause(edit self) {
  subjects = @subjects()
  look = @take_look(subjects)
  for at, edit tracked in @trackers {
    if look.readings[at].snapshot is some(found) {
      tracked.note_resumed(found, look.began - @last_look)
    }
  }

  if edit @census is some(counted) { counted.skip_to(pids_of(subjects), look) }
}

// Whether a job that's still running has reported its last record since the look before.
fn Night.has_just_completed(self, look: Look) -> Bool {
  for at, tracked in @trackers {
    reading = look.readings[at]
    was_complete = tracker.ending(tracked.job, tracked.progress) is :finished(_)
    is_complete = tracker.ending(tracked.job, reading.reported) is :finished(_)
    if is_complete and not was_complete and reading.snapshot is not none { return true }
  }

  false
}

// `seen` has the round's glances at each job.
fn Night.look(edit self, seen: [Seen?]) {
  subjects = @subjects()
  var look = @take_look(subjects)
  if @census is not none and @has_just_completed(look) {
    // It will usually exit in a moment. Until then, the jobs that counted on its end would look
    // late.
    _ = tasks.sleep(@schedule.interval / 10)
    look = @take_look(subjects)
  }

  if edit @census is some(counted) { counted.add_round(pids_of(subjects), look, @all) }
  Look { began, took, idle, all, readings, .. } = take look
  elapsed = began - replace(edit @last_look, began)
  earlier = replace(edit @trackers, [])
  @look_took = took
  @all = all
  for at, each_tracker in take earlier {
    var tracked = each_tracker
    if readings[at].snapshot is some(latest) {
      tracked.add_round(latest, readings[at].reported, @all, elapsed, seen[at])
      @trackers.push(tracked)
    } else {
      @end(tracked.job, readings[at].reported)
    }
  }

  @capacity.add_round(elapsed, idle, @trackers.map(tracked => tracked.latest))
  running = Set.of(@trackers.map(tracked => Text(tracked.job.name)))
  for edit tracked in @trackers { tracked.review_obstacles(running) }
}

spec fn Night.is_in_job_on_time(self, pid: Int, outlooks: [Outlook]) -> Bool {
  any at, tracked in @trackers {
    @all.is_in_family(pid, tracked.job.pid)
      and outlooks.get(at) is some(job)
      and job.forecast is some(forecast)
      and forecast.needs <= job.until_due
  }
}

fn Night.rivals(self) -> Rivals {
  Rivals(@trackers.map(tracked => tracked.latest.place), @capacity.taken_by_others())
}

fn Night.outlooks(self, now: Moment) -> List<Outlook> {
  // Without the option, each is just what was measured of that job.
  claim result.size == @trackers.size
  claim every at, tracked in @trackers {
    if not @rules.looks_ahead {
      identical(result[at], tracked.outlook(now, @rivals()))
    } else {
      lookahead.is_ahead_of(result[at], tracked.outlook(now, @rivals()))
    }
  }

  rivals = @rivals()
  plain = @trackers.map(tracked => tracked.outlook(now, rivals))
  counted = @census else return plain
  lookahead.outlooks(plain, counted.crowd(pids_of(@subjects())))
}

// Returns how much of the round went on a pause.
fn Night.round(edit self, now: Now) -> Duration {
  // No process is slowed unless it belongs to a job whose own forecast is on time.
  claim before pauses.pause(targets, _) {
    every target in targets {
      (old self).is_in_job_on_time(target.pid, (old self).outlooks(now.at))
    }
  }

  claim before priorities.lower(threads, _, _) {
    every thread in threads {
      (old self).is_in_job_on_time(thread.pid, (old self).outlooks(now.at))
    }
  }

  // Nor is one paused if its job could be killed by the exit of whatever started it, or is known to
  // share a lock.
  claim before pauses.pause(targets, _) {
    every target in targets {
      any tracked in old @trackers {
        tracked.snapshot.processes.has(target)
          and dangers.is_safe_to_pause(tracked.snapshot.processes, old @all)
          and tracked.obstacles.is_empty()
      }
    }
  }

  claim before pauses.pause(_, length) { 0s < length == (old @rules).pause }
  claim if succeeds { slowing.is_stale returned true or slowing.slow_jobs called }

  // Each warning is given in the round that finds it, even if that round is stale.
  claim if succeeds { Night.warn called }
  claim before Night.warn(_, given, _) { identical(given, (old self).outlooks(now.at)) }

  outlooks = @outlooks(now.at)
  if @last_look >= @next_summary {
    @announcer.say(report.summary(outlooks, @rules.looks_ahead, now))
    @next_summary = @last_look + @schedule.report_every
  }

  @warn(outlooks, now)
  fresh_until = @last_look + @schedule.interval
  if slowing.is_stale(fresh_until) {
    @notify(report.held_up())
    return 0s
  }

  for at, job in outlooks {
    edit tracked = @trackers[at]
    if policy.needs_help(job, @rules) { tracked.note_behind() } else { tracked.forget_behind() }
  }

  prove every at, tracked in @trackers { identical(tracked.snapshot, (old @trackers)[at].snapshot) }

  prove every at, tracked in @trackers {
    if outlooks[at].forecast is some(forecast) and forecast.needs <= outlooks[at].until_due {
      every thread in tracked.snapshot.threads {
        (old self).is_in_job_on_time(thread.pid, outlooks)
      }
    }
  }

  prove every at, tracked in @trackers {
    if outlooks[at].forecast is some(forecast) and forecast.needs <= outlooks[at].until_due {
      every process in tracked.snapshot.processes {
        (old self).is_in_job_on_time(process.pid, outlooks)
      }
    }
  }

  prove every at, tracked in old @trackers {
    if outlooks[at].can_pause {
      dangers.is_safe_to_pause(tracked.snapshot.processes, old @all)
        and tracked.obstacles.is_empty()
    }
  }

  slowed = slowing.slow_jobs(@trackers, @all, @capacity, fresh_until, outlooks, @rules)
  for event in slowed.events {
    @record(event)
    if report.event(event, @trackers) is some(notice) { @notify(notice) }
  }

  for notice in @setbacks() { @notify(notice) }
  slowed.paused
}

fn Night.record(edit self, event: Event) {
  match event {
    // Both jobs are measured afresh before any more is done that can't be undone.
    :lowered(at, helps, _) => {
      @trackers[at].note_lowered()
      @trackers[helps].forget_behind()
    }
    :not_lowered(at, why) => @trackers[at].give_up_lowering(why)
    :paused(at, _, lasted) => @trackers[at].add_pause(lasted)
    :not_paused(at, why) => @trackers[at].give_up_pausing(why)
    :lock_found(lock) => for edit tracked in @trackers { tracked.note_lock(lock) }
    :not_resumed(..) | :no_waker(_) | :held_up => {}
  }
}

// What has been found to be in the way by trying to slow the jobs.
fn Night.setbacks(self) -> List<Notice> {
  var notices = List<Notice>()
  for tracked in @trackers {
    name = tracked.job.name
    for obstacle in tracked.obstacles {
      if not obstacle.is_foreseen() { notices.push(report.cannot_pause(name, obstacle)) }
    }

    if tracked.lowering_refusal is some(why) { notices.push(report.cannot_lower(name, why)) }
  }

  notices
}

fn Night.warn(edit self, outlooks: [Outlook], now: Now) {
  claim if succeeds {
    every found in fit.shortfalls(outlooks, old @capacity) {
      Announcer.notify(_, report.cannot_fit(found, now), _) called
    }
  }

  for notice in @warnings(outlooks, now) { @notify(notice) }
}

fn Night.warnings(self, outlooks: [Outlook], now: Now) -> List<Notice> {
  claim every found in fit.shortfalls(outlooks, @capacity) {
    result.has(report.cannot_fit(found, now))
  }

  should_be_measured = @last_look - @start >= @schedule.interval * meter.recent_rounds * 2
  var notices = fit.shortfalls(outlooks, @capacity).map(found => report.cannot_fit(found, now))
  for at, job in outlooks {
    for obstacle in @trackers[at].obstacles {
      if @rules.pause > 0s and obstacle.is_foreseen() {
        notices.push(report.cannot_pause(job.name, obstacle))
      }
    }

    is_unreadable = @trackers[at].progress is :unreadable(_)
    if @trackers[at].progress is :unreadable(why) { notices.push(report.unreadable(job.name, why)) }
    if report.trouble(job, should_be_measured and not is_unreadable, now) is some(notice) {
      notices.push(notice)
    }
  }

  notices + @misses
}
