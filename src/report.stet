// The words that the operator reads.
import unicode
import zone { Zone }
import ./jobs { Job }
import ./meter
import ./outlook { Outlook }
import ./tracker { Ending }

pub fn span(time: Duration) -> Text {
  seconds = time.abs().seconds()
  if seconds < 60 { return "{time.abs().float_seconds().to_fixed(1)}s" }
  if seconds < 3600 { return "{seconds / 60}m{(seconds % 60).zero_pad(2)}s" }
  "{seconds / 3600}h{(seconds / 60 % 60).zero_pad(2)}m"
}

fn slack_text(slack: Duration) -> Text {
  if slack < 0s { "{span(slack)} late" } else { "{span(slack)} to spare" }
}

// The present, and the operator's time zone.
pub data Now { at: Moment, zone: Zone }

// Gives the date too, unless that's plain from the time of day.
pub fn Now.time_in(self, ahead: Duration) -> Text {
  @zone.format(if ahead.abs() < 18h { "%T" } else { "%F %T" }, @at + ahead)
}

pub fn ending(job: Job, how: Ending) -> Text {
  match how {
    :finished(at) if at <= job.due => "{job.name} finished with {slack_text(job.due - at)}"
    :finished(at) => "warning: {job.name} finished {slack_text(job.due - at)}"
    :unfinished(done) =>
      "warning: {job.name} isn't running, and has done only {done} of {job.records} records"
    :unknown => "warning: {job.name} isn't running, and its count of records can't be read"
  }
}

fn standing(job: Outlook) -> Text {
  if job.is_stopped { return "stopped" }
  if job.is_complete() { return "wrapping up" }
  forecast = job.forecast else return "no forecast"
  if forecast.needs == meter.endless {
    "halted"
  } else {
    slack_text(job.until_due - forecast.needs)
  }
}

fn row(job: Outlook, now: Now) -> List<Text> {
  needs = job.forecast?.needs else meter.endless
  [
    job.name,
    "{job.done.map(done => "{done}") else "?"}/{job.records}",
    job.forecast.map(forecast => (forecast.per_record * 1000.0).to_fixed(3)) else "-",
    job.pace.share.to_fixed(2),
    job.pace.bottleneck.label,
    "{job.nice}",
    if needs == meter.endless { "-" } else { now.time_in(needs) },
    now.time_in(job.until_due),
    standing(job),
  ]
}

pub fn summary(outlooks: [Outlook], now: Now) -> Text {
  headings: List<Text> = [
    "job", "records", "ms each", "share", "waits for", "nice", "finish", "due", "outlook",
  ]
  rows = [headings] + outlooks.map(job => row(job, now))
  lines = unicode.format_table(rows, [:left, :right, :right, :right, :left, :right]).lines()
  "forecasts\n" + lines.map(line => "  {line}").join("\n")
}
