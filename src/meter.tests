// Adds rounds of 4 s, in each of which the job runs for `ran` and completes `records`.
fn Meter.run(edit self, rounds: Int, ran: Duration, records: Size) {
  for _ in 0..rounds {
    @add_round(Usage { elapsed: 4s, ran })
    @add_count((@done else 0) + records)
  }
}

fn started_at(done: Size) -> Meter {
  var meter = Meter.new()
  meter.add_count(done)
  meter
}

test "the work that's left is done at the share that the job gets" {
  var meter = started_at(60)
  meter.run(5, 2s, 8)
  expect meter.forecast(1100) == Forecast {
    per_record: 0.25,
    work: 250s,
    needs: 500s,
    work_at_worst: 312.5s,
    needs_at_worst: 625s,
    is_settled: true,
  }
}

test "there's no forecast until the count has risen twice, or once it's complete" {
  var meter = started_at(0)
  meter.run(1, 2s, 8)
  expect meter.forecast(100) is none
  meter.run(1, 2s, 8)
  expect meter.forecast(100)?.is_settled == false and meter.forecast(16) is none
}

test "a forecast isn't settled until its cost has been measured over four rounds" {
  var meter = started_at(0)
  meter.run(9, 2s, 0)
  meter.run(4, 2s, 8)
  expect meter.forecast(100)?.is_settled == false
  meter.run(1, 2s, 8)
  expect meter.forecast(100)?.is_settled == true
}

test "a new share shows within five rounds, and a better one isn't relied on" {
  var meter = started_at(0)
  meter.run(6, 1s, 4)
  meter.run(5, 4s, 16)
  forecast = meter.forecast(504) else panic("it has been measured")
  expect forecast.needs == 100s and forecast.needs_at_worst == 176s
}

test "borrowed time counts toward the forecast, but not toward either share of the cautious one" {
  // It borrowed half of its time in these of the ten rounds.
  (from, until, needs_at_worst) = each((5, 10, 400s), (1, 4, 240s), (0, 0, 200s))
  var meter = started_at(0)
  for round in 0..10 {
    meter.add_round(Usage {
      elapsed: 4s,
      ran: 2s,
      borrowed: if from <= round < until { 1s } else { 0s },
    })

    meter.add_count(8 * (round + 1))
  }

  forecast = meter.forecast(440) else panic("it has been measured")
  expect forecast.needs == 180s and forecast.needs_at_worst == needs_at_worst
}

test "a job that reports seldom has the same cost between its reports" {
  var meter = started_at(0)
  for _ in 0..2 {
    meter.run(9, 2s, 0)
    meter.run(1, 2s, 80)
  }

  meter.run(each(0..10), 2s, 0)
  expect meter.forecast(1000)?.per_record == 0.25
}

test "a job that spins without reporting gets dearer" {
  var meter = started_at(0)
  meter.run(2, 2s, 8)
  meter.run(7, 2s, 0)
  expect meter.forecast(1000)?.per_record == 1.0
}

test "a job that has come to a halt never finishes" {
  var meter = started_at(0)
  meter.run(5, 2s, 8)
  meter.run(5, 0s, 0)
  expect meter.forecast(1000)?.needs == endless
}

test "a count that goes back starts the measuring again" {
  var meter = started_at(0)
  meter.run(5, 2s, 8)
  meter.add_count(3)
  meter.run(1, 2s, 45)
  expect meter.forecast(1000) is none
  meter.run(1, 2s, 8)
  expect meter.forecast(1000)?.per_record == 0.25
}

test "any counts give a forecast that's in order" (rounds: List<(u16, Size)>, records: Size) {
  var meter = Meter.new()
  for (ran_ms, done) in rounds {
    meter.add_round(Usage { elapsed: 4s, ran: 1ms * Int(ran_ms) })
    meter.add_count(done)
    forecast = meter.forecast(records) else continue
    expect forecast.work >= 0s and 0s <= forecast.needs <= forecast.needs_at_worst
  }
}

// Runs a job whose records take 10 ms each, and which reports them `per_report` at a time. It has
// half of a processor while it isn't paused. A round is the time it ran, and whether its count was
// read.
fn expect_cautious(rounds: [(Duration, Bool)], per_report: Int) {
  var meter = started_at(0), total = 0s
  for (ran, is_read) in rounds {
    total += ran
    meter.add_round(Usage { elapsed: ran * 2, ran })
    if is_read { meter.add_count(total / 10ms / per_report * per_report) }
    forecast = meter.forecast(1_000_000) else continue
    expect forecast.needs_at_worst >= (10ms * 1_000_000 - total) * 2
  }
}

test "a rise that was seen late doesn't make a job look cheap, once pauses shorten its rounds" {
  expect_cautious([(2.9s, true), (2.9s, true)] + List.filled(9, (0.7s, true)), 300)
}

test "nor does one that was hidden by an empty progress file" {
  expect_cautious(List.filled_by(20, round => (1s, round < 3 or round > 7)), 500)
}

test "at a steady cost, the cautious forecast is never less than the time that's needed" (
  rounds: List<(u8, Bool)>,
  per_report: u8,
) {
  expect_cautious(
    rounds.map(((ran, is_read)) => (7ms * (Int(ran) + 1), is_read)),
    3 * Int(per_report) + 1,
  )
}

type Rounds = Int where 1 <= it <= 30
type Factor = Int where 2 <= it <= 5

test "once a higher cost has been reported for 20 rounds, the cautious forecast covers it" (
  cheap_reports: Rounds,
  rounds_per_report: Rounds,
  times_dearer: Factor,
) {
  var meter = started_at(0)
  dear_reports = Int(20).ceil_div(rounds_per_report)
  for records in List.filled(cheap_reports, 8 * times_dearer) + List.filled(dear_reports, 8) {
    meter.run(rounds_per_report - 1, 2s, 0)
    meter.run(1, 2s, records)
  }

  // The last 8,000 records take a thousand more reports.
  forecast = meter.forecast((meter.done else 0) + 8000) else panic("it has been measured")
  expect forecast.needs_at_worst >= 4s * rounds_per_report * 1000
}

// The claims about work that can't fit use this too, so they can't catch a slip here.
test time_for {
  6.0, 4.0  => 1.5s
  6.0, 0.5  => 12s
  0.0, 0.0  => endless
  1e30, 1.0 => endless
}
