// Follows one job from round to round.
import ./capacity { Use }
import ./jobs { Job }
import ./meter { Meter }
import ./outlook { Outlook }
import ./processes { ProcessId }
import ./progress { Progress }
import ./snapshot { Snapshot }
import ./usage { Placement, Usage }

pub type Tracker {
  pub readonly job: Job,
  pub readonly root: ProcessId,
  pub readonly snapshot: Snapshot,
  pub readonly progress: Progress = :empty,
  meter: Meter = Meter.new(),
  latest: Usage = Usage {},
  place: Placement = Placement {},
}

pub fn Tracker.new(job: Job, root: ProcessId, first: Snapshot, reported: Progress) -> Tracker {
  var tracker = Tracker { job, root, snapshot: first }
  tracker.add_progress(reported)
  tracker
}

fn Tracker.add_progress(edit self, reported: Progress) {
  if reported is :count(done, _) { @meter.add_count(done) }
  if reported is not :empty { @progress = reported }
}

pub fn Tracker.add_round(edit self, take later: Snapshot, reported: Progress, elapsed: Duration) {
  (used, place) = usage.between(@snapshot, later, elapsed)
  @meter.add_round(used)
  @latest = used
  @place = place
  @snapshot = later
  @add_progress(reported)
}

pub fn Tracker.latest_use(self) -> Use { Use { allowed: @place.allowed, ran: @latest.ran } }

pub fn Tracker.outlook(self, now: Moment) -> Outlook {
  // A job that someone else has stopped, or whose count can't be read, has no forecast.
  claim if @snapshot.is_stopped() or @progress is :unreadable(_) { result.forecast is none }
  claim result.until_due == @job.due - now

  is_stopped = @snapshot.is_stopped()
  is_measured = @progress is :count(..) and not is_stopped
  Outlook {
    name: @job.name,
    records: @job.records,
    done: @meter.done,
    until_due: @job.due - now,
    pace: @meter.recent_usage().pace(@place.allowed.size),
    latest_bottleneck: @latest.pace(@place.allowed.size).bottleneck,
    place: @place,
    forecast: if is_measured { @meter.forecast(@job.records) } else { none },
    nice: @snapshot.threads.map(thread => thread.stat.nice).min() else 19,
    is_stopped,
  }
}

// How a job ended. It finished when it reported its last record.
pub type Ending = finished(at: Moment) | unfinished(done: Size) | unknown

pub fn ending(job: Job, last: Progress) -> Ending {
  :count(done, written) = last else return :unknown
  if done >= job.records { :finished(written) } else { :unfinished(done) }
}
