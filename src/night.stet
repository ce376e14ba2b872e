// The loop that looks at the jobs in each round, until they've all ended.
import io
import system
import tasks
import zone { Zone }
import ./jobs { Job }
import ./linux
import ./meter
import ./processes { Table }
import ./progress { Progress }
import ./report { Now }
import ./tracker { Tracker }

pub data Schedule { interval: Duration, report_every: Duration }

type Night {
  schedule: Schedule,
  zone: Zone,
  last_look: MonotonicTime,
  next_summary: MonotonicTime,
  trackers: List<Tracker> = [],
  is_all_on_time: Bool = true,
}

// Returns whether every job finished on time. A cancel ends it early.
pub fn run(listed: [Job], all: Table, schedule: Schedule) -> Bool {
  start = Clock.monotonic()
  var night = Night {
    schedule,
    zone: zone.local(system.time_zone()),
    last_look: start,
    next_summary: start + schedule.interval * meter.recent_rounds,
  }

  night.attach(listed, all)
  while not night.trackers.is_empty() {
    night.round()
    if tasks.sleep(schedule.interval) is not :woke { return false }
    night.look()
  }

  night.is_all_on_time
}

fn Night.now(self) -> Now { Now { at: Clock.now(), zone: @zone } }

fn Night.say(self, message: Str) { io.write_stdout("{@now().time_in(0s)} {message}\n") }

// A job may have ended already, as when the controller is started again in the night.
fn Night.attach(edit self, listed: [Job], all: Table) {
  online = Set.of(linux.idle_times().keys())
  for job in listed {
    reported = progress.read(job.progress)
    if all.find(job.pid) is some(root) and linux.read_job(all, root, online) is some(first) {
      @trackers.push(Tracker.new(job, root, first, reported))
    } else {
      @end(job, reported)
    }
  }

  @say("watching {@trackers.size.with_noun("job", "jobs")}")
}

fn Night.end(edit self, job: Job, last: Progress) {
  how = tracker.ending(job, last)
  if not (how is :finished(at) and at <= job.due) { @is_all_on_time = false }
  @say(report.ending(job, how))
}

fn Night.look(edit self) {
  time = Clock.monotonic()
  elapsed = time - replace(edit @last_look, time)
  online = Set.of(linux.idle_times().keys())
  all = linux.process_table()
  for each_tracker in take replace(edit @trackers, []) {
    var tracked = each_tracker

    // The count is read after the processes, so that a job that has ended shows its last one.
    reported = progress.read(tracked.job.progress)
    if linux.read_job(all, tracked.root, online) is some(latest) {
      tracked.add_round(latest, reported, elapsed)
      @trackers.push(tracked)
    } else {
      @end(tracked.job, reported)
    }
  }
}

fn Night.round(edit self) {
  now = @now()
  outlooks = @trackers.map(tracked => tracked.outlook(now.at))
  if @last_look >= @next_summary {
    @say(report.summary(outlooks, now))
    @next_summary = @last_look + @schedule.report_every
  }
}
