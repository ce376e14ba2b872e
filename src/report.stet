// The words that the operator reads.
import system { FsError }
import unicode
import zone { Zone }
import ./dangers { Danger }
import ./events { Event }
import ./fit { Shortfall }
import ./jobs { Job }
import ./meter { Forecast }
import ./obstacles { Obstacle }
import ./outlook { Outlook }
import ./tracker { Ending, Tracker }
import ./usage { Bottleneck }

pub fn span(time: Duration) -> Text {
  seconds = time.abs().seconds()
  if seconds < 60 { return "{seconds}.{time.abs().ms() / 100 % 10}s" }
  if seconds < 3600 { return "{seconds / 60}m{(seconds % 60).zero_pad(2)}s" }
  "{seconds / 3600}h{(seconds / 60 % 60).zero_pad(2)}m"
}

fn slack_text(slack: Duration) -> Text {
  if slack < 0s { "{span(slack)} late" } else { "{span(slack)} to spare" }
}

// The present, and the operator's time zone.
pub data Now { at: Moment, zone: Zone }

// Gives the date too, unless that's plain from the time of day.
pub fn Now.time_in(self, ahead: Duration) -> Text {
  @zone.format(if ahead.abs() < 18h { "%T" } else { "%F %T" }, @at + ahead)
}

// How often a notice is given, if it comes up again. `with_reports` is no more often than the
// forecasts are printed.
pub type Said = once | with_reports | each_time

// Notices with the same `topic` are repeats. The text can't show whether it's a warning, since a
// job's name may begin with that word.
pub data Notice { topic: Text, text: Text, is_warning: Bool = false, said: Said = :with_reports }

fn warning(topic: Str, text: Str, said: Said = :with_reports) -> Notice {
  Notice { topic, text: "warning: {text}", is_warning: true, said }
}

pub fn watching(jobs: Size) -> Text { "watching {jobs.with_noun("job", "jobs")}" }

// This is only a line for the log, as it's never passed on to the alert.
pub fn alert_failed(why: Str) -> Text { warning("alert", "the alert failed: {why}").text }

pub fn ending(job: Job, how: Ending, local: Zone) -> Notice {
  topic = "ending {job.name}"
  text = match how {
    :finished(at) if at <= job.due => {
      on_time = "{job.name} finished with {slack_text(job.due - at)}"
      return Notice { topic, text: on_time, said: :once }
    }
    :finished(at) => "{job.name} finished {slack_text(job.due - at)}"
    :unfinished(done) =>
      "{job.name} isn't running, and has done only {done} of {job.records} records"
    :outdated(done, written) =>
      "{job.name} isn't running, and is incomplete: its count of {done} is an old one, "
        + "written at {local.format("%F %T", written)}"
    :unknown => "{job.name} isn't running, and its count of records can't be read"
  }

  warning(topic, text, :once)
}

pub fn cannot_fit(found: Shortfall, now: Now) -> Notice {
  claim result.said is :with_reports

  names = found.names.join(", ")
  takes = if found.needs == meter.endless { "" } else { ", which takes {span(found.needs)}" }
  warning(
    "fit {names}",
    "the work of {names} can't fit in the {span(found.until_due)} before "
      + "{now.time_in(found.until_due)}: it needs {span(found.work)} of processor time{takes} "
      + "on the {found.processors.to_fixed(2)} processors that it can have",
  )
}

pub fn held_up() -> Notice {
  warning("held up", "the controller was held up, so it slows no job this round")
}

// The `jobs` have the event on record already. What's in the way of slowing one isn't told here,
// since that's tried in each round until the log has taken it.
pub fn event(happened: Event, jobs: [Tracker]) -> Notice? {
  match happened {
    :lowered(at, helps, nice) => lowered(jobs[at].job.name, nice, jobs[helps].job.name)
    // It won't be paused again if it has just been found to share a lock.
    :paused(at, _, _) if not jobs[at].obstacles.is_empty() => none
    :paused(at, helps, _) => pausing(jobs[at].job.name, jobs[helps].job.name)
    :not_resumed(at, pid, why) => not_resumed(jobs[at].job.name, pid, why)
    :no_waker(why) => warning("waker", "no job is paused, as the waker didn't start: {why}")
    :held_up => warning("held up", "the controller was held up, so it slows no more this round")
    :not_lowered(..) | :not_paused(..) | :lock_found(_) => none
  }
}

fn lowered(giver: Str, nice: Int, behind: Str) -> Notice {
  text = "lowered {giver} to nice {nice}, to help {behind}"
  Notice { topic: "lowered {giver}", text, said: :each_time }
}

fn pausing(giver: Str, behind: Str) -> Notice {
  Notice {
    topic: "pausing {giver} for {behind}",
    text: "pausing {giver} at times, to help {behind}",
  }
}

fn not_resumed(name: Str, pid: Int, why: FsError) -> Notice {
  warning("unresumed {name}", "process {pid} of {name} couldn't be resumed: {why}", :each_time)
}

pub fn cannot_pause(name: Str, obstacle: Obstacle) -> Notice {
  match obstacle {
    :danger(danger) => warning(
      "danger {name}",
      "{name} won't be paused while {peril(danger)}. "
        + "To let it be paused, start it with setsid or as a service",
      :once,
    )
    :refusal(why) => warning("unpaused {name}", "{name} can't be paused: {why}", :once)
    :shared_lock(lock) => {
      names = lock.names.join(", ")
      warning("lock {names}", "{names} won't be paused while they share a lock on a file", :once)
    }
  }
}

table peril(danger: Danger) -> Str {
  :foreground => "it's in a terminal's foreground"
  :launcher   => "it could be killed if its shell or launcher exited during a pause"
}

pub fn cannot_lower(name: Str, why: Str) -> Notice {
  warning("unlowered {name}", "the priority of {name} can't be lowered: {why}", :once)
}

pub fn unreadable(name: Str, why: Str) -> Notice {
  warning("unreadable {name}", "{name} has no forecast: {why}")
}

// Returns the worst that's to be said of one job. `should_be_measured` is true once the job has
// been watched for long enough that the lack of a forecast is a worry.
pub fn trouble(job: Outlook, should_be_measured: Bool, now: Now) -> Notice? {
  name = job.name
  if job.is_complete() { return none }
  if job.is_stopped {
    return warning("stopped {name}", "someone else has stopped {name}")
  }

  if job.until_due < 0s {
    return warning("overdue {name}", "{name} was due at {now.time_in(job.until_due)}")
  }

  forecast = job.forecast else {
    if not should_be_measured { return none }
    return warning("silent {name}", "{name} has reported too little progress for a forecast")
  }

  if not job.is_late() or not forecast.is_settled { return none }
  how_late = if forecast.needs == meter.endless {
    "has come to a halt"
  } else {
    "is forecast to be {slack_text(job.until_due - forecast.needs)}"
  }

  warning("late {name}", "{name} {how_late}, and {cause(job.pace.bottleneck)}")
}

table cause(bottleneck: Bottleneck) -> Str {
  :contention => "is waiting for processors"
  :elsewhere  => "is waiting on something other than processors"
  :own_speed  => "already has all the processor time that it can use"
}

fn standing(job: Outlook, given: Forecast?) -> Text {
  if job.is_stopped { return "stopped" }
  if job.is_complete() { return "wrapping up" }
  forecast = given else return "no forecast"
  if forecast.needs == meter.endless {
    "halted"
  } else {
    slack_text(job.until_due - forecast.needs)
  }
}

fn row(job: Outlook, now: Now) -> List<Text> {
  needs = job.forecast?.needs else meter.endless
  [
    job.name,
    "{job.done.map(done => "{done}") else "?"}/{job.records}",
    job.forecast.map(forecast => (forecast.per_record * 1000.0).to_fixed(3)) else "-",
    job.pace.share.to_fixed(2),
    job.pace.bottleneck.label,
    "{job.nice}",
    span(job.paused),
    if needs == meter.endless { "-" } else { now.time_in(needs) },
    now.time_in(job.until_due),
    standing(job, job.forecast),
  ]
}

pub fn summary(outlooks: [Outlook], looks_ahead: Bool, now: Now) -> Text {
  headings: List<Text> = [
    "job", "records", "ms each", "share", "waits for", "nice", "paused", "finish", "due", "outlook",
  ]
  var rows = [headings] + outlooks.map(job => row(job, now))
  if looks_ahead {
    rows[0].push("at this share")
    for at, job in outlooks { rows[at + 1].push(standing(job, job.at_this_share())) }
  }

  lines = unicode.format_table(rows, [:left, :right, :right, :right, :left, :right, :right]).lines()
  "forecasts\n" + lines.map(line => "  {line}").join("\n")
}
