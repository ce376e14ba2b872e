// The warnings of lateness and of work that can't fit.
import ../fake_machine { Batch, Hardware, Machine }
import ../night { batch, run_night }

with night

test "work that can't fit is warned of once, as soon as it's measured" {
  outcome = run_night(Machine([batch("north", 60s, 100s), batch("south", 60s, 110s)]))
  expect not outcome.is_all_on_time and outcome.log.count("north, south can't fit") == 1
  expect outcome.log.contains("09:00:25 warning: the work of north, south can't fit in the 1m2")
  expect outcome.log.contains("warning: north was due at 09:01:40")
}

test "on several processors, work is warned of after five rounds just if it can't fit" {
  processors = each(2..=4)
  fits = each(false, true)
  work = if fits { 45s } else { 55s }
  batches = List.filled_by(2 * processors, at => Batch { name: "job{at}", work, due_in: 100s })
  log = run_night(Machine(batches, Hardware { processors })).log
  expect log.contains("09:00:25 warning: the work of job0, job1, job2, job3") == not fits
  expect log.contains("can't fit") == not fits
}

test "a job that's late for want of a disk is warned of as that, and not as work that can't fit" {
  outcome = run_night(Machine([Batch { name: "north", work: 10s, due_in: 80s, is_blocked: true }]))
  expect outcome.log.contains("late, and is waiting on something other than processors")
  expect not outcome.log.contains("can't fit")
}
