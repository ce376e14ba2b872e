// Follows one job from round to round.
import system { FsError }
import ./dangers
import ./glances { Seen, Watch }
import ./jobs { Job }
import ./locks { SharedLock }
import ./meter { Meter }
import ./obstacles { Obstacle }
import ./outlook { Outlook }
import ./processes { ProcessId, Table }
import ./progress { Progress }
import ./rivals { Rivals }
import ./snapshot { Snapshot }
import ./usage { Measurement, Usage }

// The job just after a pause, whoever was paused, and how long `after` the round's start that was.
data Resumed { snapshot: Snapshot, after: Duration }

pub type Tracker {
  pub readonly job: Job,
  pub readonly root: ProcessId,
  pub readonly snapshot: Snapshot,
  pub readonly progress: Progress = :empty,
  pub readonly latest: Measurement = Measurement {},
  pub readonly watch: Watch? = none,
  pub readonly obstacles: List<Obstacle> = [],
  pub readonly lowering_refusal: Text? = none,
  meter: Meter = Meter.new(),
  added_nice: Size = 0,
  resumed: Resumed? = none,
  paused_this_round: Duration = 0s,
  paused_in_all: Duration = 0s,
  rounds_behind: Int = 0,
}

// It has the family of the pid that was listed for it, and any danger in pausing that is on record.
pub spec fn Tracker.agrees_with(self, all: Table) -> Bool {
  @root.pid == @job.pid and @snapshot.is_of(@root, all) and @has_noted_danger(all)
}

spec fn Tracker.has_noted_danger(self, all: Table) -> Bool {
  dangers.is_safe_to_pause(@snapshot.processes, all)
    == not @obstacles.any(obstacle => obstacle is :danger(_))
}

pub fn Tracker.new(
  job: Job,
  root: ProcessId,
  first: Snapshot,
  reported: Progress,
  all: Table,
) -> Tracker {
  var tracker = Tracker { job, root, snapshot: first }
  tracker.added_nice = first.most_added_niceness()
  tracker.add_progress(reported)
  tracker.check_for_danger(all)
  tracker
}

fn Tracker.add_progress(edit self, reported: Progress) {
  if reported is :count(done, _) { @meter.add_count(done) }
  if reported is :count(..) | :unreadable(_) { @progress = reported }
}

fn Tracker.check_for_danger(edit self, all: Table) {
  @obstacles.retain(obstacle => obstacle is not :danger(_))
  if dangers.of_pausing(@snapshot.processes, all) is some(found) { @obstacles.push(:danger(found)) }
}

pub fn Tracker.add_round(
  edit self,
  take later: Snapshot,
  reported: Progress,
  all: Table,
  elapsed: Duration,
  seen: Seen?,
) {
  claim identical(@snapshot, old later) and @root == old @root and @job.pid == old @job.pid
  claim @has_noted_danger(all)

  // Each round is measured once, from the last snapshot to this one, without its own pause.
  claim Meter.add_round.calls.size == 1 and @paused_this_round == 0s
  claim before Meter.add_round(_, used) {
    Usage { ..used, borrowed: 0s }
      == usage.between(old @snapshot, later, elapsed - old @paused_this_round, seen).used
  }

  claim if reported is :count(done, _) { @meter.done == done }
  claim if reported is :outdated(..) | :empty {
    @meter.done == old @meter.done and @progress == old @progress
  }

  paused = replace(edit @paused_this_round, 0s)
  var measured = usage.between(@snapshot, later, elapsed - paused, seen)
  if @resumed.take() is some(resumed) {
    measured.used.borrowed =
      usage.borrowed(measured, resumed.snapshot, later, elapsed - resumed.after)
  }

  @meter.add_round(measured.used)
  @watch = if @meter.recent_usage().needs_glances() {
    awake = usage.thread_times(@snapshot, later).map(times => times.awake())
    Watch.new(later.threads, awake, measured.used.elapsed)
  } else {
    none
  }

  @latest = measured
  @added_nice = max(@added_nice, later.most_added_niceness())
  @snapshot = later
  @add_progress(reported)
  @check_for_danger(all)
}

pub fn Tracker.add_pause(edit self, lasted: Duration) {
  @paused_this_round += lasted
  @paused_in_all += lasted
}

pub fn Tracker.note_resumed(edit self, snapshot: Snapshot, after: Duration) {
  @added_nice = max(@added_nice, snapshot.most_added_niceness())
  @resumed = Resumed { snapshot, after }
}

// A refusal goes first, as it's warned of before a lock that was met in the same pause.
pub fn Tracker.give_up_pausing(edit self, why: FsError) { @obstacles.insert(0, :refusal(why)) }

pub fn Tracker.note_lock(edit self, found: SharedLock) {
  if not found.names.has(@job.name) { return }
  @obstacles.retain(obstacle => obstacle is not :shared_lock(_))
  @obstacles.push(:shared_lock(found))
}

// `running` has the names of the jobs that haven't ended.
pub fn Tracker.review_obstacles(edit self, running: Set<Text>) {
  @obstacles.retain(obstacle => not obstacle.is_lifted(running))
}

pub fn Tracker.note_lowered(edit self) { @meter.forget_share() }

pub fn Tracker.give_up_lowering(edit self, why: Str) { @lowering_refusal = why }

pub fn Tracker.note_behind(edit self) { @rounds_behind += 1 }

pub fn Tracker.forget_behind(edit self) { @rounds_behind = 0 }

pub fn Tracker.outlook(self, now: Moment, rivals: Rivals) -> Outlook {
  // A job that someone else has stopped, or whose count can't be read, has no forecast.
  claim if @progress is :unreadable(_) { result.forecast is none }
  claim every thread in @snapshot.threads {
    if thread.stat.state is :stopped { result.forecast is none }
  }

  claim every thread in @snapshot.threads { result.nice <= thread.stat.nice }
  claim if result.can_pause { @obstacles.is_empty() }
  claim result.until_due == @job.due - now and result.without_gain is none
  claim if @progress is :count(..) and not @snapshot.is_stopped() {
    identical(result.forecast, @meter.forecast(@job.records))
  } else {
    result.forecast is none
  }

  is_stopped = @snapshot.is_stopped()
  is_measured = @progress is :count(..) and not is_stopped
  processors = @latest.place.allowed.size
  Outlook {
    name: @job.name,
    records: @job.records,
    done: @meter.done,
    until_due: @job.due - now,
    pace: @meter.recent_usage().pace(processors),
    latest_bottleneck: @latest.used.pace(processors).bottleneck,
    place: @latest.place,
    forecast: if is_measured { @meter.forecast(@job.records) } else { none },
    top_speed: @meter.recent_usage().top_speed(processors),
    nice: @snapshot.threads.map(thread => thread.stat.nice).min() else 19,
    added_nice: @added_nice,
    rival_nice: rivals.nice_beside(@latest.place),
    is_stopped,
    paused: @paused_in_all,
    // A sleep or a read would carry on during a pause, and make the job look faster than it is.
    can_pause: @snapshot.is_runnable() and @obstacles.is_empty(),
    can_lower: @lowering_refusal is none,
    rounds_behind: @rounds_behind,
  }
}

// How a job ended. It finished when it reported its last record.
pub type Ending =
  | finished(at: Moment)
  | unfinished(done: Size)
  | outdated(done: Size, written: Moment)
  | unknown

pub fn ending(job: Job, last: Progress) -> Ending {
  claim (result is :finished(_)) == (last is :count(done, _) and done >= job.records)

  match last {
    :count(done, written) => if done >= job.records {
      :finished(written)
    } else {
      :unfinished(done)
    }
    :outdated(done, written) => :outdated(done, written)
    :empty | :unreadable(_) => :unknown
  }
}
