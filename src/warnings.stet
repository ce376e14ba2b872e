// Gathers the warnings that hold in a round. The announcer leaves out those that it has given.
import ./fit
import ./meter
import ./outlook { Outlook }
import ./policy { Rules }
import ./report { Notice, Now }
import ./survey { Survey }
import ./tracker { Tracker }

// A job that has no forecast after this many rounds is a worry.
const rounds_to_measure = meter.recent_rounds * 2

// Those that the measurements show. The `outlooks` are those of the survey's trackers.
pub fn before_slowing(survey: Survey, outlooks: [Outlook], rules: Rules, now: Now) -> List<Notice> {
  claim every found in fit.shortfalls(outlooks, survey.capacity) {
    result.has(report.cannot_fit(found, now))
  }

  should_be_measured = survey.has_lasted(rounds_to_measure)
  var notices =
    fit.shortfalls(outlooks, survey.capacity).map(found => report.cannot_fit(found, now))
  for at, job in outlooks {
    tracked = survey.trackers[at]
    for obstacle in tracked.obstacles {
      if rules.pause > 0s and obstacle.is_foreseen() {
        notices.push(report.cannot_pause(job.name, obstacle))
      }
    }

    is_unreadable = tracked.progress is :unreadable(_)
    if tracked.progress is :unreadable(why) { notices.push(report.unreadable(job.name, why)) }
    if report.trouble(job, should_be_measured and not is_unreadable, now) is some(notice) {
      notices.push(notice)
    }
  }

  notices
}

// Those that were found by trying to slow the jobs, in this round or an earlier one.
pub fn after_slowing(jobs: [Tracker]) -> List<Notice> {
  var notices = List<Notice>()
  for tracked in jobs {
    name = tracked.job.name
    for obstacle in tracked.obstacles {
      if not obstacle.is_foreseen() { notices.push(report.cannot_pause(name, obstacle)) }
    }

    if tracked.lowering_refusal is some(why) { notices.push(report.cannot_lower(name, why)) }
  }

  notices
}
