// All that's known about a running job in one round. Decisions and reports are made from this.
import ./meter { Forecast }
import ./proc { Nice }
import ./usage { Bottleneck, Pace, Placement }

// `until_due` is negative once the deadline has passed. `nice` is that of the job's most favored
// thread, busy or not, and `added_nice` is the most that it has been seen to add to that for a
// worker. A job `is_stopped` if someone else has stopped it, and then it has no forecast.
// `rounds_behind` counts the rounds in a row in which it has needed help, since a priority was last
// lowered for it. `top_speed` is the most processors that it could come to use. A `forecast` that
// looks ahead was made from the one `without_gain`. `rival_nice` is the priority of the most
// favored thread that Linux could put beside one of its own, which src/rivals.stet works out.
pub data Outlook {
  name: Text,
  records: Int,
  done: Size?,
  until_due: Duration,
  pace: Pace,
  latest_bottleneck: Bottleneck,
  place: Placement,
  forecast: Forecast?,
  without_gain: Forecast? = none,
  top_speed: F64 = 0.0,
  nice: Nice = 0,
  added_nice: Size = 0,
  rival_nice: Nice? = none,
  is_stopped: Bool = false,
  paused: Duration = 0s,
  rounds_behind: Int = 0,
  can_pause: Bool = true,
  can_lower: Bool = true,
}

// A job that has reported all its records may still be running, to save them.
pub fn Outlook.is_complete(self) -> Bool { @done is some(done) and done >= @records }

// The forecast that counts on no other job's end.
pub fn Outlook.at_this_share(self) -> Forecast? { @without_gain else @forecast }

pub fn Outlook.is_late(self) -> Bool { @forecast is some(forecast) and forecast.needs > @until_due }

// The lowest priority that its workers will have if the job is at `nice`. Linux has none below 19.
pub fn Outlook.workers_at(self, nice: Nice) -> Nice { min(nice + @added_nice, 19) }
