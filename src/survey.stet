// All that has been measured so far, of the jobs that are still running and of the machine.
import tasks
import ./capacity { Capacity }
import ./census { Census }
import ./events { Event }
import ./glances { Seen }
import ./jobs { Job }
import ./linux
import ./lookahead
import ./looks { Look, Reading, Subject }
import ./outlook { Outlook }
import ./processes { Table }
import ./progress
import ./rivals { Rivals }
import ./tracker { Ending, Tracker }

// `booted` is worked out once, so that setting the clock back can't make an old count look new.
// `all` has the machine's processes at the last look. There's a `census` only for looking ahead.
pub type Survey {
  interval: Duration,
  booted: Moment,
  first_look: MonotonicTime,
  pub readonly last_look: MonotonicTime,
  look_took: Duration,
  pub readonly all: Table,
  pub readonly trackers: List<Tracker>,
  pub readonly capacity: Capacity,
  census: Census?,
}
  claim every tracked in @trackers { tracked.agrees_with(@all) }

pub data Ended { job: Job, how: Ending }

// Takes the night's first look. A job may have ended already, as when the controller is started
// again in the night.
pub fn begin(
  listed: [Job],
  all: Table,
  interval: Duration,
  looks_ahead: Bool,
) -> (Survey, List<Ended>) {
  claim if succeeds { result.0.looks_ahead() == looks_ahead }

  subjects = listed.filter_map(job => Subject { job, root: try all.find(job.pid) })
  booted = linux.boot_time()
  others = if looks_ahead { census.active(all, all) } else { [] }
  first = looks.without_holdup(subjects, others, booted, 0s, interval)
  var trackers = List<Tracker>(), ended = List<Ended>()
  for at, subject in subjects {
    Reading { reported, snapshot } = first.readings[at]
    if snapshot is some(found) {
      trackers.push(Tracker(subject.job, subject.root, found, reported, first.all))
    } else {
      ended.push(Ended { job: subject.job, how: tracker.ending(subject.job, reported) })
    }
  }

  for job in listed {
    if subjects.any(subject => subject.job.pid == job.pid) { continue }
    ended.push(Ended {
      job,
      how: tracker.ending(job, progress.read(job.progress, :ended(job.due))),
    })
  }

  counted = if looks_ahead { Census(pids_of(subjects), first) } else { none }
  survey = Survey {
    interval,
    booted,
    first_look: first.began,
    last_look: first.began,
    look_took: first.took,
    all: first.all,
    trackers,
    capacity: Capacity(first.idle),
    census: counted,
  }

  (survey, ended)
}

pub fn Survey.looks_ahead(self) -> Bool { @census is not none }

pub fn Survey.has_lasted(self, rounds: Int) -> Bool {
  @last_look - @first_look >= @interval * rounds
}

// Printing can block for any length of time, and each call of renice can take seconds.
pub fn Survey.is_stale(self) -> Bool { Clock.monotonic() - @last_look > @interval }

fn Survey.rivals(self) -> Rivals {
  Rivals(@trackers.map(tracked => tracked.latest.place), @capacity.taken_by_others())
}

// Returns an outlook for each tracker.
pub fn Survey.outlooks(self, now: Moment) -> List<Outlook> {
  // Unless it looks ahead, each is just what was measured of that job.
  claim result.size == @trackers.size
  claim every at, tracked in @trackers {
    if not @looks_ahead() {
      identical(result[at], tracked.outlook(now, @rivals()))
    } else {
      lookahead.is_ahead_of(result[at], tracked.outlook(now, @rivals()))
    }
  }

  rivals = @rivals()
  plain = @trackers.map(tracked => tracked.outlook(now, rivals))
  counted = @census else return plain
  lookahead.outlooks(plain, counted.crowd(pids_of(@subjects())))
}

// `needs_help` says of each job whether it does in this round.
pub fn Survey.count_behind(edit self, needs_help: [Bool]) {
  for at, edit tracked in @trackers {
    if needs_help[at] { tracked.note_behind() } else { tracked.forget_behind() }
  }
}

pub fn Survey.record(edit self, event: Event) {
  match event {
    // Both jobs are measured afresh before any more is done that can't be undone.
    :lowered(at, helps, _) => {
      @trackers[at].note_lowered()
      @trackers[helps].forget_behind()
    }
    :not_lowered(at, why) => @trackers[at].give_up_lowering(why)
    :paused(at, _, lasted) => @trackers[at].add_pause(lasted)
    :not_paused(at, why) => @trackers[at].give_up_pausing(why)
    :lock_found(lock) => for edit tracked in @trackers { tracked.note_lock(lock) }
    :not_resumed(..) | :no_waker(_) | :held_up => {}
  }
}

// Call this after a pause. What a job can spare, and looking ahead, go by the shares that the jobs
// have while none is paused.
pub fn Survey.leave_out_pause(edit self) {
  claim @looks_ahead() == (old self).looks_ahead()

  subjects = @subjects()
  look = @take_look(subjects)
  for at, edit tracked in @trackers {
    if look.readings[at].snapshot is some(found) {
      tracked.note_resumed(found, look.began - @last_look)
    }
  }

  if edit @census is some(counted) { counted.skip_to(pids_of(subjects), look) }
}

// Takes the look that ends a round, and returns the jobs that have ended. `seen` has the round's
// glances at each job.
pub fn Survey.end_round(edit self, seen: [Seen?]) -> List<Ended> {
  claim @looks_ahead() == (old self).looks_ahead()

  subjects = @subjects()
  look = @settled_look(subjects)
  if edit @census is some(counted) { counted.add_round(pids_of(subjects), look, @all) }

  Look { began, took, idle, all, readings, .. } = take look
  elapsed = began - replace(edit @last_look, began)
  ended = follow_jobs(edit @trackers, readings, seen, all, elapsed)
  @look_took = took
  @all = all
  @capacity.add_round(elapsed, idle, @trackers.map(tracked => tracked.latest))
  ended
}

// Adds a round to each job that's still running, and takes out the others.
fn follow_jobs(
  edit trackers: List<Tracker>,
  readings: [Reading],
  seen: [Seen?],
  all: Table,
  elapsed: Duration,
) -> List<Ended> {
  proved require readings.size == trackers.size
  proved require every at, tracked in trackers {
    tracked.root.pid == tracked.job.pid
      and if readings[at].snapshot is some(found) { found.is_of(tracked.root, all) }
  }

  claim every tracked in trackers { tracked.agrees_with(all) }

  var ended = List<Ended>()
  earlier = replace(edit trackers, [])
  for at, each_tracker in take earlier {
    var tracked = each_tracker
    if readings[at].snapshot is some(latest) {
      tracked.add_round(latest, readings[at].reported, all, elapsed, seen[at])
      trackers.push(tracked)
    } else {
      ended.push(Ended {
        job: tracked.job,
        how: tracker.ending(tracked.job, readings[at].reported),
      })
    }
  }

  running = Set.of(trackers.map(tracked => Text(tracked.job.name)))
  for edit tracked in trackers { tracked.review_obstacles(running) }
  ended
}

fn Survey.subjects(self) -> List<Subject> {
  @trackers.map(tracked => Subject { job: tracked.job, root: tracked.root })
}

fn pids_of(subjects: [Subject]) -> List<Int> { subjects.map(subject => Int(subject.job.pid)) }

fn Survey.take_look(self, subjects: [Subject]) -> Look {
  others = @census?.followed else []
  looks.without_holdup(subjects, others, @booted, @look_took, @interval)
}

// A job that has just reported its last record will usually exit in a moment. Until then, the jobs
// that counted on its end would look late.
fn Survey.settled_look(self, subjects: [Subject]) -> Look {
  claim if succeeds { looks.are_readings_of(result.readings, subjects, result.all) }

  look = @take_look(subjects)
  if not (@looks_ahead() and @has_just_completed(look)) { return look }
  _ = tasks.sleep(@interval / 10)
  @take_look(subjects)
}

// Whether a job that's still running has reported its last record since the look before.
fn Survey.has_just_completed(self, look: Look) -> Bool {
  for at, tracked in @trackers {
    reading = look.readings[at]
    was_complete = tracker.ending(tracked.job, tracked.progress) is :finished(_)
    is_complete = tracker.ending(tracked.job, reading.reported) is :finished(_)
    if is_complete and not was_complete and reading.snapshot is not none { return true }
  }

  false
}
