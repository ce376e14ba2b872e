# Reviews

## 2027-01-08, of 41dbdee
I read the code, and ran the built program against real jobs. Four bugs showed.

Below, `work FILE FROM TO` is a busy program that spends 5 ms of processor time on each record and
writes each count to FILE. The jobs start together under `setsid` and share one processor. The
options are `--interval 1s --margin 2s`, and times are seconds from the start.

### Bugs, worst first
**1. A pause can wreck a job whose parent process watches for stopped children.** North has 12
seconds of work and is due at 20. South is due at 300, and its listed pid is that of its wrapper.
- *A shell with job control.* South is this bash script:

      set -m
      work south 0 1000
      echo "rc $? published $(cat south)" > steps

  It should write `rc 0 published 1000`, as it does with `--pause 0s` or without `set -m`: a pause
  may only delay a job. Instead, at the first pause the script went on to its next step with the
  work a quarter done, wrote `rc 147 published 239`, and exited. The log said `south isn't running,
  and has done only 262 of 1000 records`, while the worker ran on unwatched. Scripts of this shape
  were cut short in 4 of 7 nights. Nothing warned that south was unsafe to pause.
- *A wrapper that stops when its child does,* as `su` and `runuser` are written to. I couldn't run
  those here, so south was `python3 wrap.py work south 0 1000`, with this as wrap.py:

      import os, signal, sys
      child = os.fork()
      if not child: os.execvp(sys.argv[1], sys.argv[1:])
      while os.WIFSTOPPED(os.waitpid(child, os.WUNTRACED)[1]):
          os.kill(os.getpid(), signal.SIGSTOP)
          os.kill(child, signal.SIGCONT)

  No job may be left stopped (rule 5). In 3 of 4 nights the wrapper stayed stopped after the first
  pause, and the log said `someone else has stopped south`. The worker finished, but the job never
  ended, and so nor did the controller. With `wrap.py setsid work …` and the worker's pid listed,
  the wrapper, which is then no part of a job, was left stopped with no warning (against rule 6).

**2. A job's workers end up past the floor.** North has 100 seconds of work and is due at 60. South
has hours to spare, and is a shell loop that runs `nice work south FROM TO` for each 40 records, so
its workers run at nice 10. Add `--floor 10 --pause 0s`. SPEC.md says that a priority never goes
past the floor, so they should stay at 10. The log said `lowered south to nice 3`, and the later
workers ran at 13. With `nice -n 5` and `--floor 6`, they reached 11 with `--pause 0s`, and 8 in one
of two nights with pauses on. With no floor they stay where the script put them.

**3. A late job is reported as on time, with exit code 0.** The only job has 10 seconds of work and
is due at 5. It maps its 16-byte progress file with `mmap`, and stores each count there, padded with
spaces. Its last record came 5 seconds late, so the log should say that, and the exit code should be
1. The controller saw 1102 of 2000 records at the deadline and warned `north was due at`. Five
seconds later it said `north finished with 4.9s to spare`, and exited with 0. The disk was ext4.

**4. A job that's crowded out gets no help if it ignores SIGCHLD.** North forks a child for each of
its 240 records, which is busy for 50 ms, and waits for it to end. It sets SIGCHLD to SIG_IGN, as
many forking programs do, and is due at 21. South is busy and due at 300. North is behind only for
want of processors, so south should be paused (rule 8). The log gave north 3 ms a record and a share
of 0.03, where the truth is 50 ms and 0.5, and said that it `is waiting on something other than
processors`. Nothing was paused, and it finished 3.7 seconds late. Without SIG_IGN, the same job was
helped and finished with 2.0 seconds to spare. README.md's limits don't name this case.

### For the owner to decide
I saw each of these. They follow from README.md or NOTES.md, but could hurt.
- **A job that hangs after its last record pages nobody.** One that was still running 4 seconds past
  its deadline, and then exited with 1, got no warning and "finished with 1.4s to spare". If saving
  the records is a part of the job, it should be warned of when it's due.
- **Nobody is paged when the controller itself ends early,** as on SIGTERM. The log doesn't say so
  either, and the night goes on unwatched.
- **A log reader that stalls stops the pages too.** With a full pipe, the first warning was paged,
  and an overdue job's wasn't until the pipe was read, 30 seconds later. The ticket asks for pages
  "just as often while the log can't be written".
- **A bad night sends many pages.** Twenty jobs on two processors sent 54 in under a minute with
  `--report 1h`. Of those, 13 said that work can't fit, since each new set of names is a new warning.
- **Last night's count can pass for tonight's.** A job that had already ended, with a full count from
  23 hours before its deadline, "finished with 23h00m to spare", and the exit code was 0.
- **Some jobs that finished are called incomplete:** one that removes its progress file as it exits,
  and one whose pid has gone to another process by the time the controller starts. The controller
  then waits for that stranger to end.
- **A job whose later records cost more can be made late.** One whose last fifth cost 15 times as
  much was lowered to nice 9 and missed its deadline. Left alone, it had 1.8 seconds to spare.
- **A job that you stop during a pause is resumed,** and one stays stopped if the controller and its
  standby both get SIGKILL.

### What else I tried, and found right
- Alerts that hang, fail or are moved away in the night, odd names, the script's environment, a
  controller that's suspended for 33 seconds during a run or starts with SIGCHLD ignored, and a log
  that's a closed pipe or a closed descriptor.
- SIGHUP under `nohup`, and SIGKILL in a pause followed by a restart. The new controller gave one
  false `someone else has stopped` warning before the old standby resumed the job.
- A progress file that's a FIFO, a link whose target comes later, or is replaced at each count. Up
  to 10^17 records with `--look-ahead`, and seven forms of `TZ`.

I didn't try control groups, quotas or jobs of another user, which can't be set up here. I read the
code that looks ahead, but didn't run it with several jobs.

## 2027-01-08, second review, of 437efb6
The code is the same as above, so those four bugs stand. I ran real jobs in shapes that the first
review didn't: on several processors, sharing a lock, with many threads, and reporting seldom. Five
more bugs showed.

`work`, the times and the options are as above. The machine has four processors, numbered from 0.

### Bugs, worst first
**1. On several processors, lowering makes a job late that had plenty of time.** Five busy jobs may
each use all four processors. Four have 150 seconds of work and are due at 165. South has 40 and is
due at 108. Add `--floor 10 --pause 0s`. With no floor, south finishes with 58 seconds to spare, so
it must be on time (rules 2 and 12). It was lowered to nice 3, 6 and 9, and was late in 4 of 4
nights, by 6, 8, 19 and 21 seconds. In one, the table had its share at 0.41 just before the last
lowering, and it ended at 0.12, where README.md allows for half. Due at 150, beside longer jobs, it
was over 40 seconds late. With pauses on, it was on time in 3 of 3 nights, and hardly lowered.

**2. Pausing a job that holds a lock makes another job late, or kills it.** North and south share
processor 1, and south has minutes to spare. West has processor 2 to itself.
- *A lock file.* North has 30 seconds of work and is due at 40. West has 20 and is due at 29. South
  holds `flock` on a file for 2 ms of each record, and west for 0.2 ms. With `--pause 0s`, west
  finished with 4.9 seconds to spare, so it must be on time (rule 12). With pauses it was late in 2
  of 2 nights, by 1.8 and 9.9 seconds. The log said that west was `waiting on something other than
  processors`, and the pauses went on.
- *One SQLite database.* North has 100 seconds of work and is due at 130, and the only options are
  `--interval 10s --report 1h`. South and west are Python programs that write each 50 ms record in a
  transaction, which lasts 25 ms for south and 1 ms for west. They keep Python's default of waiting
  5 seconds for the lock. West died of `database is locked` in 3 of 3 nights, at 25, 35 and 95
  seconds. It was still running at 110 with `--pause 0s`, and at the default interval.

README.md doesn't warn that jobs which share a lock are unsafe to pause.

**3. A job that's only partly pinned gets no help, and the wrong jobs are slowed.** North is
`bzcat in.bz2 | taskset -c 3 work north 0 3000`, where `work` reads 30 KB for each record, which
costs `bzcat` about 2 ms. It's due at 27. South is pinned to processor 3 too, and is due at 600, so
it should be paused (rule 8). The log said `north is forecast to be 3.6s late, and is waiting for
processors`, but nothing was slowed, and north was 3.4 seconds late. `--floor 10 --look-ahead` made
no difference. With `bzcat` pinned to processor 2 or 3, south was paused and north had 2 seconds to
spare.

Then add `--floor 10`, and three busy jobs that are due at 900, pinned to processors 0, 1 and 2.
Those three were paused, and lowered for good to nice 6, 10 and 9. South, which was the one in the
way, was never touched, and north was 6.9 seconds late.

**4. Idle threads hide the work of a job's short-lived children.** North is a Python program that
calls `subprocess.run` for each of its 240 records, on a child that's busy for 50 ms. It also has 16
threads that do only `while True: time.sleep(.5)`. It's due at 21, and south is busy and due at
3000. South should be paused (rule 8), as it was with no such threads or with 8, when north had 2.2
seconds to spare. With 16, the log gave north 2 ms a record and a share of 0.02, where the truth is
51 ms and 0.5, and said that it `is waiting on something other than processors`. Nothing was paused,
and it was 3.3 seconds late. SIGCHLD isn't ignored here, so this isn't the first review's bug 4.

At the default interval, 64 threads did the same: with 1200 records, due at 100 and `--margin 5s`,
it was 22 seconds late. And a job that ran its 10 ms records by `xargs -P16` was given 2.1 ms a
record, against 10.7 with `-P2`.

**5. A job that reports in large batches is falsely warned of.** The only job has 40 seconds of work
in 8000 records, writes its count after each 2000, and is due at 44. At 24 it has 16 seconds of work
left and 20 to do it in, so its work fits. In 2 of 2 nights the log said then that it can't, as in
`the work of north can't fit in the 19.6s before …: it needs 20.0s of processor time`, and that it
was forecast to be late. With `--alert`, those would be pages. It finished with 3.9 and 2.5 seconds
to spare. Due at 86 beside a busy south, with `--floor 10 --pause 0s`, it also had south lowered for
good. When it reported every record, there was no warning and no lowering, and it was on time.

### For the owner to decide
- **A job that's stuck in a busy loop near its end isn't warned of until it's due.** One stopped
  reporting at 10, with 1% of its records left, and was due at 50. The first warning was `north was
  due at`, and another job was then lowered for it. Should a count that has long stood still warn?
- **A count above `records` is taken for "wrapping up".** A job that was listed with 100 records and
  showed `222/100`, still rising, had no forecast and no warning. So a number that's too small in
  the jobs file ends the job's help without a word.
- **A second controller on the same jobs isn't refused.** It took the first one's pauses for
  `someone else has stopped south`, and warned that south would be 42.8 seconds late. South had 7
  to spare.

### What else I tried, and found right
- `--look-ahead` with three real jobs on one processor, where each forecast was within 0.2 seconds
  when nothing was paused, and with four on two. No job that gave time was late.
- A storm of short-lived processes and threads with odd names, some calling `exec`, at
  `--interval 200ms` with `--look-ahead --floor 19`. The controller kept going.
- Jobs files that are cut short, come through a pipe, or have a byte order mark or a repeated or
  unknown key. Deadlines in the years 1 and 9999, and in six other forms, of which four were refused.
- A progress path that's a folder or a device, or whose folder is made later and then replaced. The
  program's own file replaced, and the jobs file removed, in the night.

I didn't try `--alert` again, nor control groups, quotas or jobs of another user.
