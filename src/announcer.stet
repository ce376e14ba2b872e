// Gives notices to the log and to the alert, and keeps track of which are repeats.
import zone { Zone }
import ./alerts
import ./logbook { Logbook }
import ./report { Notice, Now }

// `last_said` and `last_passed_on` have the round in which each topic was last given to the log and
// to the alert. `failed_alerts` has the reasons that the log has yet to take.
pub type Announcer {
  pub readonly zone: Zone,
  report_every: Duration,
  has_alert: Bool,
  pub readonly log: Logbook = Logbook.new(),
  last_said: Map<Text, MonotonicTime> = Map(),
  last_passed_on: Map<Text, MonotonicTime> = Map(),
  failed_alerts: Deque<Text> = Deque(),
  pub readonly has_failed_alerts: Bool = false,
}

pub fn Announcer.new(zone: Zone, report_every: Duration, has_alert: Bool) -> Announcer {
  Announcer { zone, report_every, has_alert }
}

pub fn Announcer.now(self) -> Now { Now { at: Clock.now(), zone: @zone } }

pub fn Announcer.say(edit self, message: Str, is_passed_on: Bool = false) {
  // Trouble with the log never ends the night.
  claim succeeds

  // What's passed on is the log's own line, once, and nothing that the log does can stop that.
  claim alerts.pass_on.calls.size == if is_passed_on { 1 } else { 0 }
  claim before Logbook.write(_, line) {
    if is_passed_on { alerts.pass_on(line) called }
  }

  // It's passed on first, since printing can block.
  line = "{@now().time_in(0s)} {message}"
  if is_passed_on { alerts.pass_on(line) }
  @log.write(line)
}

pub fn Announcer.say_failed_alerts(edit self) {
  for why in alerts.take_failures() {
    @has_failed_alerts = true
    @failed_alerts.push_back(why)
  }

  while @failed_alerts.first() is some(why) {
    @say(report.alert_failed(why))
    if @log.failure is not none { break }
    _ = @failed_alerts.pop_front()
  }
}

// It has been given before, and isn't to be given again yet.
spec fn is_early_repeat(
  notice: Notice,
  last_given: Map<Text, MonotonicTime>,
  round: MonotonicTime,
  report_every: Duration,
) -> Bool {
  last_given.get(notice.topic) is some(given)
    and (notice.said is :once or (notice.said is :with_reports and round - given < report_every))
}

fn Announcer.is_due(
  self,
  notice: Notice,
  last_given: Map<Text, MonotonicTime>,
  round: MonotonicTime,
) -> Bool {
  given = last_given.get(notice.topic) else return true
  match notice.said {
    :once => false
    :with_reports => round - given >= @report_every
    :each_time => true
  }
}

// Gives a notice, unless it's too soon to repeat it. `round` is when the present round began.
pub fn Announcer.notify(edit self, notice: Notice, round: MonotonicTime) {
  claim if succeeds {
    Announcer.say(_, notice.text, _) called
      or is_early_repeat(notice, old @last_said, round, old @report_every)
  }

  // One that was lost doesn't count as said.
  claim if @log.failure is not none { identical(@last_said, old @last_said) }

  // A warning is passed on just if it's new or a repeat is due, whatever became of the log.
  claim Announcer.say(_, notice.text, true) called
    == (old @has_alert
      and notice.is_warning
      and not is_early_repeat(notice, old @last_passed_on, round, old @report_every))
  claim Announcer.say.calls.size <= 1
  claim if Announcer.say(_, _, true) called {
    @last_passed_on.get(notice.topic) == round
  } else {
    identical(@last_passed_on, old @last_passed_on)
  }

  // Alerts keep their own times, so that a lost line changes neither when nor how often they come.
  is_passed_on = @has_alert and notice.is_warning and @is_due(notice, @last_passed_on, round)
  if not is_passed_on and not @is_due(notice, @last_said, round) { return }
  @say(notice.text, is_passed_on)
  if is_passed_on { @last_passed_on[notice.topic] = round }
  if @log.failure is none { @last_said[notice.topic] = round }
}
