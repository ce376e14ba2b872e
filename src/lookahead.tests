import ./crowd { Tenant }
import ./samples
import ./usage { Pace }

// A job with one busy thread, which gets that share of the first processor.
fn job(work: Duration, share: F64 = 0.5) -> Outlook {
  var found = samples.job("job", work, 1h)
  needs = meter.time_for(work.float_seconds(), share)
  found.pace = Pace { ..found.pace, share }
  found.top_speed = 1.0
  found.forecast = found.forecast.map(own => Forecast { ..own, needs, needs_at_worst: needs })
  found
}

fn tenant(share: F64, kind: crowd.Kind = :job) -> Tenant {
  Tenant { kind, share, wants: 1.0, allowed: Set.of([0]), groups: [] }
}

fn ahead_among(jobs: [Outlook], tenants: [Tenant]) -> List<Outlook> {
  outlooks(jobs, Crowd.new(tenants, Map.of_pairs([(0, 1.0)])))
}

fn ahead(jobs: [Outlook]) -> List<Outlook> {
  ahead_among(jobs, jobs.map(each => tenant(each.pace.share)))
}

fn rounded(time: Duration) -> Duration { (time + 5ms).round_down(10ms) }

fn needs(jobs: [Outlook]) -> List<Duration> {
  jobs.filter_map(each => rounded(try each.forecast?.needs))
}

test "each job that ends leaves more for the rest" {
  expect needs(ahead([job(30s), job(10s)])) == [40s, 20s]
  expect needs(ahead([job(10s, 0.25), job(20s, 0.25), job(60s)])) == [40s, 70s, 90s]
  expect needs(ahead([job(10s), job(10s)])) == [20s, 20s] and ahead([]) == []
  expect needs(ahead([job(30 * 365 * 24h), job(10s)])) == [30 * 365 * 24h + 10s, 20s]
}

test "a job that has no forecast, has halted or is wrapping up keeps its share" {
  north = each(
    Outlook { ..job(10s), forecast: none },
    Outlook { ..job(10s), forecast: job(10s, 0.0).forecast },
    Outlook { ..job(10s), done: 1000 },
  )
  expect needs(ahead([job(30s), north]))[0] == 60s
}

test "a job gains nothing if it waits on something else, and never passes its top speed" {
  var south = job(30s)
  south.top_speed = 0.8
  expect needs(ahead([south, job(10s)])) == [45s, 20s]
  south.pace.bottleneck = :elsewhere
  expect ahead([south, job(10s)])[0].forecast == south.forecast
}

test "a job that has just ended has freed its time, though the others' shares don't show it yet" {
  expect needs(ahead_among([job(20s, 0.6)], [tenant(0.6), tenant(0.4, :ended)])) == [20s]
}

test "a paused job doesn't count on the earlier end of the job that it helps" {
  expect needs(ahead_among([job(30s), job(14s, 0.875)], [tenant(0.5), tenant(0.5)])) == [44s, 16s]
}

type Small = Int where 1 <= it <= 20

// Whatever the shares, a processor that's never idle has done all of a job's work when it ends, and
// each other job's in proportion.
test "on one processor, each job ends when its work and its rivals' has been done" (
  drawn: List<(Small, Small, Bool)>,
) {
  whole = F64(drawn.sum(((_, weight, _)) => weight))
  jobs = drawn.map(((seconds, weight, will_end)) => {
    found = job(1s * seconds, F64(weight) / whole)
    if will_end { found } else { Outlook { ..found, forecast: none } }
  })

  for at, found in ahead(jobs) {
    forecast = found.forecast else continue
    done = drawn.sum(((seconds, weight, will_end)) => {
      in_step = F64(drawn[at].0 * weight) / F64(drawn[at].1)
      if will_end { min(in_step, F64(seconds)) } else { in_step }
    })

    expect (forecast.needs.float_seconds() - done).abs() < 0.01 + done / 10_000.0
  }
}

fn Outlook.at_worst(self, work_at_worst: Duration, needs_at_worst: Duration) -> Outlook {
  Outlook {
    ..self,
    forecast: @forecast.map(own => Forecast { ..own, work_at_worst, needs_at_worst }),
  }
}

fn needs_at_worst(jobs: [Outlook]) -> List<Duration> {
  jobs.filter_map(each => rounded(try each.forecast?.needs_at_worst))
}

test "at worst, each job that's counted on ends as late as its own cautious forecast allows" {
  jobs = ahead([job(30s).at_worst(33s, 66s), job(10s).at_worst(12s, 30s)])
  expect needs(jobs) == [40s, 20s] and needs_at_worst(jobs) == [48s, 30s]
  expect needs_at_worst(ahead([job(30s), job(10s).at_worst(10s, meter.endless)]))[0] == 60s
}

test "at worst, a job that's being helped has only its own share" {
  jobs = ahead_among([job(30s), job(14s, 0.875)], [tenant(0.5), tenant(0.5)])
  expect needs_at_worst(jobs) == [44s, 28s] and jobs[1].at_this_share()?.needs_at_worst == 28s
}
