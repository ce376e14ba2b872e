// The table of forecasts. src/main.tests has whole ones.
import ../fake_machine { Machine }
import ../night { batch, by_the_second, run_night }

with night

test "a deadline is shown with its date if it's 19 hours off, and not if it's 17" {
  machine = Machine([batch("north", 20s, 17h), batch("south", 20s, 19h)])
  [_, _, _, north, south, ..] = run_night(machine, by_the_second).log.lines() else panic("no table")
  expect north.ends_with("  02:00:00             16h59m to spare") and not north.contains("2027")
  expect south.ends_with("  2027-03-02 04:00:00  18h59m to spare")
}
