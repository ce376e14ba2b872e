// Forecasts that allow for the jobs that will end first. It plays the night forward with no job
// paused, from one job's end to the next.
import ./crowd { Crowd }
import ./meter { Forecast }
import ./outlook { Outlook }

// A job that `needs` so long while it has that `share`. It speeds up as its share grows, by a
// factor of `most_gain` at most, and so far that has `saved` it so many seconds.
data Runner { at: Size, needs: Duration, share: F64, most_gain: F64, saved: F64 = 0.0 }

fn Runner.gain(self, crowd: Crowd) -> F64 {
  max(min(crowd.sure_share(@at) / @share, @most_gain), 1.0)
}

// A job that has no forecast, has halted or is wrapping up keeps what it uses.
spec fn will_end(job: Outlook) -> Bool {
  job.forecast is some(own) and own.needs < meter.endless and not job.is_complete()
}

// The crowd's `share` has no time from a paused job, so a job that was helped starts slower.
fn time_unhelped(needs: Duration, work: Duration, share: F64) -> Duration {
  max(needs, meter.time_for(work.float_seconds(), share))
}

// Help can end at any time, so a job can't give away time that it only has while it's helped.
fn without_gain(own: Forecast, share: F64) -> Forecast {
  Forecast { ..own, needs_at_worst: time_unhelped(own.needs_at_worst, own.work_at_worst, share) }
}

// `needs_of` says how long a job takes at its present share.
fn runners_of(
  jobs: [Outlook],
  crowd: Crowd,
  needs_of: fn(Forecast, F64) -> Duration,
) -> List<Runner> {
  claim every each in result { each.at < jobs.size and will_end(jobs[each.at]) }

  var runners = List<Runner>()
  for at, job in jobs {
    own = job.forecast else continue
    share = crowd.share(at)
    needs = needs_of(own, share)
    if max(own.needs, needs) == meter.endless or job.is_complete() { continue }
    can_gain = job.pace.bottleneck is not :elsewhere and crowd.is_in_one_group(at)
    most_gain = if can_gain { job.top_speed / min(share, job.pace.share) } else { 1.0 }
    runners.push(Runner { at, needs, share, most_gain })
  }

  runners
}

// Returns how long each of the jobs takes, which is endless for one that isn't a runner.
fn play(job_count: Size, take runners: List<Runner>, take crowd: Crowd) -> List<Duration> {
  // The only jobs that free any time are the runners, and those that have really ended.
  claim before Crowd.release(_, at) {
    (old crowd).ended.has(at) or (old runners).any(each => each.at == at)
  }

  var ends = List.filled(job_count, meter.endless), now = 0.0
  for at in copy crowd.ended { crowd.release(at) }
  loop {
    gains = runners.map(each => each.gain(crowd))
    times_left = List.filled_by(runners.size, turn => {
      max(runners[turn].needs.float_seconds() - runners[turn].saved - now, 0.0) / gains[turn]
    })

    next = times_left.find_min_by(time => time) else return ends
    now += times_left[next]
    for turn, edit each in runners { each.saved += times_left[next] * (gains[turn] - 1.0) }
    first = runners.swap_remove(next)
    ends[first.at] = max(first.needs - meter.time_for(first.saved, 1.0), 0s)
    crowd.release(first.at)
  }
}

// `ahead` is that job with a forecast that's no later, and is otherwise the same.
pub spec fn is_ahead_of(ahead: Outlook, job: Outlook) -> Bool {
  identical(ahead, Outlook { ..job, forecast: ahead.forecast, without_gain: ahead.without_gain })
    and if job.forecast is some(own) {
      ahead.forecast is some(found)
        and found.needs <= own.needs
        and found.work == own.work
        and found.is_settled == own.is_settled
        and ahead.without_gain is some(plain)
        and found.needs_at_worst <= plain.needs_at_worst
        and plain.needs == own.needs
        and plain.needs_at_worst >= own.needs_at_worst
        and plain.is_settled == own.is_settled
    } else {
      ahead.forecast is none and ahead.without_gain is none
    }
}

// The `crowd` has each job at its own position.
pub fn outlooks(jobs: [Outlook], crowd: Crowd) -> List<Outlook> {
  claim result.size == jobs.size
  claim every at, job in jobs { is_ahead_of(result[at], job) }

  // No job is counted on unless its end can be forecast.
  claim before play(_, runners, _) {
    every each in runners { each.at < jobs.size and will_end(jobs[each.at]) }
  }

  likely = runners_of(jobs, crowd, (own, share) => time_unhelped(own.needs, own.work, share))
  cautious = runners_of(jobs, crowd, (own, share) => without_gain(own, share).needs_at_worst)
  ends = play(jobs.size, likely, crowd)
  ends_at_worst = play(jobs.size, cautious, crowd.cautious())
  List.filled_by(jobs.size, at => {
    job = jobs[at]
    own = job.forecast else return Outlook { ..job, without_gain: none }
    plain = without_gain(own, crowd.share(at))
    needs = min(plain.needs, ends[at])
    needs_at_worst = max(needs, min(plain.needs_at_worst, ends_at_worst[at]))
    Outlook { ..job, forecast: Forecast { ..plain, needs, needs_at_worst }, without_gain: plain }
  })
}
