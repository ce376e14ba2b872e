// Runs the rounds of a night, until every job has ended. Night.round is one of them from top to
// bottom.
import system
import tasks
import zone
import ./alerts { Failures, Unsent }
import ./announcer { Announcer }
import ./dangers
import ./events { Event }
import ./fit
import ./glances
import ./jobs { Job }
import ./meter
import ./outlook { Outlook }
import ./pauses
import ./policy { Rules }
import ./priorities
import ./processes { Table }
import ./report { Notice, Now }
import ./slowing
import ./survey { Ended, Survey }
import ./warnings

pub data Schedule { interval: Duration, report_every: Duration }

pub data Verdict { is_all_on_time: Bool, has_lost_lines: Bool, has_failed_alerts: Bool }

// `misses` has a warning for each job that has ended late or incomplete.
type Night {
  schedule: Schedule,
  rules: Rules,
  survey: Survey,
  announcer: Announcer,
  next_summary: MonotonicTime,
  misses: List<Notice> = [],
}
  claim @survey.looks_ahead() == @rules.looks_ahead

// Returns once every job has ended, and so has every run of `alert`. A cancel ends it early.
pub fn run(listed: [Job], all: Table, schedule: Schedule, rules: Rules, alert: Path?) -> Verdict {
  claim before priorities.lower(_, nice, floor) { rules.floor == floor and nice <= floor }
  claim before pauses.pause(_, length) { 0s < length == rules.pause }
  claim never uses Stdout except [Announcer.say]

  (first, ended) = survey.begin(listed, all, schedule.interval, rules.looks_ahead)
  var night = Night {
    schedule,
    rules,
    announcer: Announcer(zone.local(system.time_zone()), schedule.report_every, alert is not none),
    next_summary: first.last_look + schedule.interval * meter.recent_rounds,
    survey: first,
  }

  with Unsent = alerts.new_queue(), Failures = alerts.new_queue() {
    failure = alerts.run_beside(alert, () => {
      night.note_ended(ended)
      night.announcer.say(report.watching(night.survey.trackers.size))
      night.watch_jobs()
    })

    if tasks.is_canceled() {
      // The limit keeps a full pipe from holding up the exit.
      tasks.uncanceled(100ms, () => night.announcer.say_failed_alerts())
    } else {
      night.announcer.say_failed_alerts()
    }

    if failure is some(e) { fail e }
  }

  Verdict {
    is_all_on_time: night.survey.trackers.is_empty() and night.misses.is_empty(),
    has_lost_lines: night.announcer.log.has_lost_lines,
    has_failed_alerts: night.announcer.has_failed_alerts,
  }
}

fn Night.watch_jobs(edit self) {
  claim before priorities.lower(_, nice, floor) { (old @rules).floor == floor and nice <= floor }
  claim before pauses.pause(_, length) { 0s < length == (old @rules).pause }

  while not @survey.trackers.is_empty() {
    invariant @rules == old @rules

    if not @round() { break }
  }
}

// Acts on the last look, waits out the interval while it glances at the jobs, and looks again. It
// returns false if it was canceled before that look.
fn Night.round(edit self) -> Bool {
  @announcer.say_failed_alerts()
  interval = @schedule.interval
  watches = @survey.trackers.map(tracked => tracked.watch)
  all = copy @survey.all
  (_, seen) = tasks.all(
    () => {
      paused = @respond(@announcer.now())
      if paused > 0s { @survey.leave_out_pause() }
      _ = tasks.sleep(interval - min(paused, @rules.pause))
      tasks.cancel_siblings()
    },
    () => glances.until_canceled(watches, all, interval),
  )

  if tasks.is_canceled() { return false }
  @note_ended(@survey.end_round(seen))
  true
}

spec fn is_in_job_on_time(pid: Int, survey: Survey, outlooks: [Outlook]) -> Bool {
  any at, tracked in survey.trackers {
    survey.all.is_in_family(pid, tracked.job.pid)
      and outlooks.get(at) is some(job)
      and job.forecast is some(forecast)
      and forecast.needs <= job.until_due
  }
}

// Forecasts, warns and slows. It returns how much of the round went on a pause.
fn Night.respond(edit self, now: Now) -> Duration {
  // No process is slowed unless it belongs to a job whose own forecast is on time.
  claim before pauses.pause(targets, _) {
    every target in targets {
      is_in_job_on_time(target.pid, old @survey, (old @survey).outlooks(now.at))
    }
  }

  claim before priorities.lower(threads, _, _) {
    every thread in threads {
      is_in_job_on_time(thread.pid, old @survey, (old @survey).outlooks(now.at))
    }
  }

  // Nor is one paused if its job could be killed by the exit of whatever started it, or has any
  // other obstacle on record, such as a shared lock.
  claim before pauses.pause(targets, _) {
    every target in targets {
      any tracked in (old @survey).trackers {
        tracked.snapshot.processes.has(target)
          and dangers.is_safe_to_pause(tracked.snapshot.processes, (old @survey).all)
          and tracked.obstacles.is_empty()
      }
    }
  }

  claim before pauses.pause(_, length) { 0s < length == (old @rules).pause }
  claim if succeeds { Survey.is_stale returned true or slowing.slow_jobs called }

  // Each warning is given in the round that finds it, even if that round is stale.
  claim if succeeds { Night.warn called }
  claim before Night.warn(_, given, _) { identical(given, (old @survey).outlooks(now.at)) }

  outlooks = @survey.outlooks(now.at)
  @summarize(outlooks, now)
  @warn(outlooks, now)
  if @survey.is_stale() {
    @notify(report.held_up())
    return 0s
  }

  @survey.count_behind(outlooks.map(job => policy.needs_help(job, @rules)))
  prove every at, tracked in @survey.trackers {
    identical(tracked.snapshot, (old @survey).trackers[at].snapshot)
  }

  prove every at, tracked in @survey.trackers {
    if outlooks[at].forecast is some(forecast) and forecast.needs <= outlooks[at].until_due {
      every thread in tracked.snapshot.threads {
        is_in_job_on_time(thread.pid, old @survey, outlooks)
      }
    }
  }

  prove every at, tracked in @survey.trackers {
    if outlooks[at].forecast is some(forecast) and forecast.needs <= outlooks[at].until_due {
      every process in tracked.snapshot.processes {
        is_in_job_on_time(process.pid, old @survey, outlooks)
      }
    }
  }

  slowed = slowing.slow_jobs(@survey, outlooks, @rules)
  @note_events(slowed.events)
  slowed.paused
}

fn Night.summarize(edit self, outlooks: [Outlook], now: Now) {
  if @survey.last_look < @next_summary { return }
  @announcer.say(report.summary(outlooks, @rules.looks_ahead, now))
  @next_summary = @survey.last_look + @schedule.report_every
}

fn Night.warn(edit self, outlooks: [Outlook], now: Now) {
  claim if succeeds {
    every found in fit.shortfalls(outlooks, (old @survey).capacity) {
      Announcer.notify(_, report.cannot_fit(found, now), _) called
    }
  }

  for notice in warnings.before_slowing(@survey, outlooks, @rules, now) + @misses {
    @notify(notice)
  }
}

fn Night.note_events(edit self, events: [Event]) {
  for event in events {
    @survey.record(event)
    if report.event(event, @survey.trackers) is some(notice) { @notify(notice) }
  }

  for notice in warnings.after_slowing(@survey.trackers) { @notify(notice) }
}

fn Night.note_ended(edit self, jobs: [Ended]) {
  for ended in jobs {
    Ended { job, how } = ended
    notice = report.ending(job, how, @announcer.zone)
    if not (how is :finished(at) and at <= job.due) { @misses.push(notice) }
    @notify(notice)
  }
}

fn Night.notify(edit self, notice: Notice) { @announcer.notify(notice, @survey.last_look) }
