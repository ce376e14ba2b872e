// Reads all that's measured in a round. The counts are taken to be from one moment, so a look in
// which the controller was held up is made again.
import ./jobs { Job }
import ./linux
import ./processes { ProcessId, Table }
import ./progress { Progress }
import ./snapshot { Snapshot }

pub data Subject { job: Job, root: ProcessId } where @root.pid == @job.pid

// A job that has ended has no snapshot.
pub data Reading { reported: Progress, snapshot: Snapshot? }

// `idle` has each processor's idle time, and there's a reading for each subject. `others` has the
// other processes that were asked for, by pid.
pub data Look {
  began: MonotonicTime,
  took: Duration,
  idle: Map<Int, Duration>,
  all: Table,
  readings: List<Reading>,
  others: Map<Int, Snapshot>,
}

// Each snapshot is of its own subject, whose first process is still the one that it was.
pub spec fn are_readings_of(readings: [Reading], subjects: [Subject], all: Table) -> Bool {
  readings.size == subjects.size and every at, reading in readings {
    if reading.snapshot is some(found) { found.is_of(subjects[at].root, all) }
  }
}

// No count is from before its job's first process started.
spec fn has_no_old_count(readings: [Reading], subjects: [Subject], booted: Moment) -> Bool {
  every at, reading in readings {
    if reading.reported is :count(_, written) {
      subjects.get(at) is some(subject)
        and progress.could_have_written(:started(subject.root.started(booted)), written)
    }
  }
}

fn once(subjects: [Subject], other_pids: [Int], booted: Moment) -> Look {
  claim if succeeds { are_readings_of(result.readings, subjects, result.all) }
  claim if succeeds { has_no_old_count(result.readings, subjects, booted) }

  began = Clock.monotonic()
  idle = linux.idle_times()
  online = Set.of(idle.keys())
  all = linux.process_table()
  var readings = List<Reading>()
  for subject in subjects {
    // The count is read after the processes, so that a job that has ended shows its last one.
    reported = progress.read(subject.job.progress, :started(subject.root.started(booted)))
    readings.push(Reading { reported, snapshot: linux.read_job(all, subject.root, online) })
  }

  var others = Map<Int, Snapshot>()
  for pid in other_pids {
    // Whatever is wrong with a stranger, the night goes on. Its time is then that of one not seen.
    others[pid] = linux.read_other(pid, online) catch _ { continue }
  }

  Look { began, took: Clock.monotonic() - began, idle, all, readings, others }
}

// Looks that are all slow do no harm, since each job's counts are then late by the same time. So
// this one only has to be about as quick as the last.
pub fn without_holdup(
  subjects: [Subject],
  other_pids: [Int],
  booted: Moment,
  last_took: Duration,
  interval: Duration,
) -> Look {
  claim if succeeds { are_readings_of(result.readings, subjects, result.all) }
  claim if succeeds { has_no_old_count(result.readings, subjects, booted) }

  var usual = last_took
  loop {
    look = once(subjects, other_pids, booted)
    if look.took <= usual + interval / 10 { return look }
    usual = look.took
  }
}
