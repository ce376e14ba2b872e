# Notes

## Open questions about the spec
None.

## Rules that must always hold
1. A job whose own forecast is late, or that has no forecast, is never slowed.
2. Slowing a job never costs it more time than it has to spare, going by what has been measured.
   Time that it has only while others are paused isn't its to spare, for a pause or for lowering.
   If the jobs go on as measured, neither of those makes any job late that would have been on time
   with no controller, on any number of processors, and with or without `--look-ahead`.
3. A job is slowed only for another that's behind and is waiting for processors. One that waits for
   a disk, a lock or the network slows nobody. Nor does one that spends most of its time with no
   worker running or wanting to run, however many workers it has. Threads count as workers.
4. No priority is raised, and none is lowered past my floor. That includes a job's later workers, if
   it starts them as it has been seen to.
5. A pause is brief, and only delays a job. No job is left stopped, even if the controller is
   killed, and none dies because whatever started it has exited. Within the limits that README.md
   gives, a pause never makes one of my jobs skip work, die or stay stopped in any other way.
6. Only my jobs' processes are touched, and a job that I stopped myself stays stopped.
7. If the remaining work can't fit before a deadline, I'm told as soon as it has been measured. It's
   enough to add up whole sets of processors.
8. A job that's behind because other jobs have its processors gets help from those with time to
   spare, whether its workers are all busy or take turns.
9. A count from before a job started is never taken for its work.
10. A write to the log that fails never ends the help that the jobs get.
11. No forecast counts on freed time that's also promised to another job, or on a job whose end
    can't be forecast.
12. With `--alert`, each warning is passed on once, word for word, or else I'm told that the alert
    failed.
13. Nothing in a warning's text is ever run as a command.

Rules 5 and 6 each have a gap that Linux leaves. The controller and its waker can both be killed in
a pause, and a job that I stop during a pause, or just before one, is resumed with it. Rules 4 and 6
have another: `renice` takes only an id, so it can't tell if a thread was lowered or replaced in the
moment since it was last read. README.md says how the jobs of rules 3 and 8 are told apart, and the
limits of that. It also gives rule 9's limit, for a job that ended before the controller started.

## Other rules that a user would notice
**Jobs**
- The jobs file is read once. A relative progress path starts at the controller's working folder.
- A deadline needs its date and offset, so that a restart after it can't take it for tomorrow's.
- No two jobs may share a name, a pid or a progress file, and none may be a descendant of another.
  The controller may not be a descendant of a job. A file that isn't there yet goes by its spelling.
- A job ends when its first process does, and one that isn't running at the start has ended. It was
  on time if its progress file has all its records, and was last written by the deadline.
- A process whose parent has ended is no longer a part of the job, unless the job adopts it.
- A job that's wrapping up is never slowed.
- An empty progress file is no news, and nor is an old count, though a job that ends with only an
  old count is incomplete. A job whose file is missing or holds anything else has a forecast again
  once it has a count. A count that goes back starts the measuring again.
- A job's start is dated by the clock as it was when the controller started. If the clock is then
  set back to before that, the job's counts are ignored until it catches up.

**Forecasts**
- A job has a forecast once its count has been seen to rise twice.
- The cost of a record comes from the last 120 rises, and grows while a job runs without reporting.
- The time of workers that have ended counts in a round if it's over 40 ms, however many others the
  job has. Less than that can't be told from Linux's rounding.
- Warnings of lateness and of work that can't fit begin in the fifth round from a job's first rise,
  even if it has stopped reporting. A job that's lowered is left out of them for five rounds.
- Work can't fit if the jobs due by some deadline need more processor time than other programs leave
  on the processors that they may use, or if one job couldn't finish with those to itself. A later
  job counts for the work that it can't leave until after that deadline. Overdue jobs and jobs with
  no forecast aren't counted.
- Jobs whose processors overlap are added up, in about 256 combinations at most. For each, the first
  and the last deadline that can't be met are warned of.

**With `--look-ahead`**
- The time that a job frees is divided among all that wait for those processors, in proportion to
  their shares. It goes first to those in its scheduling group. Other programs take their part, and
  never end.
- A job never gains beyond its speed alone, which is judged from how long it now runs and sleeps.
  One that waits on something else gains nothing. Nor does any job where it's unclear who would get
  the time.
- Shares are taken from the parts of the last five rounds in which no job was paused. So a paused
  job doesn't count on the earlier end of the job that it helps.
- A job that has ended in those rounds has freed its time, though the others' shares don't show it
  yet. When a job is first seen to be wrapping up, the look is made again a tenth of a round later.
- What a job can spare for a pause takes each job that it counts on to end as late as that job's own
  cautious forecast allows. It counts only on gains that even the unluckiest of equal workers would
  get, and not on time that's wanted by jobs which may use different processors.

**Slowing**
- A job that's behind is helped even if it can't make the deadline, or was itself lowered earlier.
- To get help, a job has to be held back by processors both over five rounds and in the latest one.
- The earliest deadline is helped first, by the jobs with the most time to spare. No more are slowed
  than it takes to end the overload on its processors.
- What a job can spare is judged by its cautious forecast. That takes the lower of its recent and
  long-run shares, and the higher of its long-run cost and that of about the last 20 rounds. It
  allows for a rise in its count having been seen late.
- In both of those shares, a round in which any job was paused counts at the share that the job had
  after the pause, unless that makes the whole higher. That's so with `--look-ahead` too, so a job
  that has been helped can have less to spare for a while after its share rises. Records that it has
  already done on others' time do count. The forecast that's shown and warned of leaves no such time
  out, except as `--look-ahead` does, so a job can show time to spare and still give none.
- If the controller is held up as it measures the jobs, it starts that look over.
- A launcher endangers a job if one of the job's process groups has a member whose parent is in
  another group of the same session. That member doesn't count if it's the job's own, and its parent
  is too or is process 1. A parent that /proc hides counts, unless the group began its session. The
  job can be paused from the first round in which it's safe.
- A lock is looked for only during a pause, so a job that shares one is stopped for a moment, and a
  night with no pause has no warning of it. Finding one ends that round's pause for every job. The
  warning names all that have the file open.
- A lock that the jobs all inherited, as from `flock` around the whole night, spares nobody.
- A process is stopped only once its parent has stopped, and is resumed before it. That wait is a
  part of the pause. If the parent hasn't stopped by the end, those below it aren't stopped. A job
  counts as paused only from when its last process was sent SIGSTOP.
- A waker that's told to end resumes the jobs at once.
- A job isn't paused while all its workers are asleep, or if it uses under a tenth of a processor.
- A priority is lowered only once the job that's behind has needed help for five rounds in a row,
  and that count then starts again.
- The rival that a lowered job may gain is taken to be as favored as the most favored busy worker of
  any job on its processors, itself included. Other programs count as nice 0 once they use half of a
  processor anywhere. No rival is allowed for if every job there is pinned to a single processor.
- What a job adds to a worker is that worker's niceness, less that of its process's first thread, or
  of the most favored thread of the job's processes above it. The most that's seen at any look
  counts all night, except with a floor of 19. The table and the log give the job's own niceness.
- A priority isn't lowered for a job in another scheduling group, where it would have no effect.
  That's another weighted control group, or with autogrouping, another session.
- If a job can't be paused, or can't be lowered, that's said once and isn't tried again.

**The log**
- A warning that's given only once is tried in each round until it has been written, if it still
  holds. One that a job ended late or incomplete holds for the rest of the night.
- A full disk may take a part of a line. So except after a closed pipe, the log resumes with a line
  break, which may leave a blank line.

**With `--alert`**
- A relative path starts at the controller's working folder, and a name with no slash isn't looked
  up in PATH.
- Runs go on beside each other and the rounds, so a slow one delays no help and no other warning.
  One waits to start only if the runs under way number about half of the limit on open files.
- Each failure has its own line in the log, in the next round, or once the last run is over. If that
  line is lost, it's tried in each round until it has been written.
- A warning that the log lost isn't passed on again when the log catches up. Its repeats keep their
  times, and are logged too, so the log's first repeat may come sooner than `--report`.
- A run that's ended is killed with its process group. What a run leaves behind when it exits by
  itself is left alone, and isn't waited for.
- After a signal, a run is logged as failed only if the log takes that at once. If the controller
  gives up for another reason, it waits for the runs first.
