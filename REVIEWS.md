# Reviews

## 2027-01-08, of 41dbdee
I read the code, and ran the built program against real jobs. Four bugs showed.

Below, `work FILE FROM TO` is a busy program that spends 5 ms of processor time on each record and
writes each count to FILE. The jobs start together under `setsid` and share one processor. The
options are `--interval 1s --margin 2s`, and times are seconds from the start.

### Bugs, worst first
**1. A pause can wreck a job whose parent process watches for stopped children.** North has 12
seconds of work and is due at 20. South is due at 300, and its listed pid is that of its wrapper.
- *A shell with job control.* South is this bash script:

      set -m
      work south 0 1000
      echo "rc $? published $(cat south)" > steps

  It should write `rc 0 published 1000`, as it does with `--pause 0s` or without `set -m`: a pause
  may only delay a job. Instead, at the first pause the script went on to its next step with the
  work a quarter done, wrote `rc 147 published 239`, and exited. The log said `south isn't running,
  and has done only 262 of 1000 records`, while the worker ran on unwatched. Scripts of this shape
  were cut short in 4 of 7 nights. Nothing warned that south was unsafe to pause.
- *A wrapper that stops when its child does,* as `su` and `runuser` are written to. I couldn't run
  those here, so south was `python3 wrap.py work south 0 1000`, with this as wrap.py:

      import os, signal, sys
      child = os.fork()
      if not child: os.execvp(sys.argv[1], sys.argv[1:])
      while os.WIFSTOPPED(os.waitpid(child, os.WUNTRACED)[1]):
          os.kill(os.getpid(), signal.SIGSTOP)
          os.kill(child, signal.SIGCONT)

  No job may be left stopped (rule 5). In 3 of 4 nights the wrapper stayed stopped after the first
  pause, and the log said `someone else has stopped south`. The worker finished, but the job never
  ended, and so nor did the controller. With `wrap.py setsid work …` and the worker's pid listed,
  the wrapper, which is then no part of a job, was left stopped with no warning (against rule 6).

**2. A job's workers end up past the floor.** North has 100 seconds of work and is due at 60. South
has hours to spare, and is a shell loop that runs `nice work south FROM TO` for each 40 records, so
its workers run at nice 10. Add `--floor 10 --pause 0s`. SPEC.md says that a priority never goes
past the floor, so they should stay at 10. The log said `lowered south to nice 3`, and the later
workers ran at 13. With `nice -n 5` and `--floor 6`, they reached 11 with `--pause 0s`, and 8 in one
of two nights with pauses on. With no floor they stay where the script put them.

**3. A late job is reported as on time, with exit code 0.** The only job has 10 seconds of work and
is due at 5. It maps its 16-byte progress file with `mmap`, and stores each count there, padded with
spaces. Its last record came 5 seconds late, so the log should say that, and the exit code should be
1. The controller saw 1102 of 2000 records at the deadline and warned `north was due at`. Five
seconds later it said `north finished with 4.9s to spare`, and exited with 0. The disk was ext4.

**4. A job that's crowded out gets no help if it ignores SIGCHLD.** North forks a child for each of
its 240 records, which is busy for 50 ms, and waits for it to end. It sets SIGCHLD to SIG_IGN, as
many forking programs do, and is due at 21. South is busy and due at 300. North is behind only for
want of processors, so south should be paused (rule 8). The log gave north 3 ms a record and a share
of 0.03, where the truth is 50 ms and 0.5, and said that it `is waiting on something other than
processors`. Nothing was paused, and it finished 3.7 seconds late. Without SIG_IGN, the same job was
helped and finished with 2.0 seconds to spare. README.md's limits don't name this case.

### For the owner to decide
I saw each of these. They follow from README.md or NOTES.md, but could hurt.
- **A job that hangs after its last record pages nobody.** One that was still running 4 seconds past
  its deadline, and then exited with 1, got no warning and "finished with 1.4s to spare". If saving
  the records is a part of the job, it should be warned of when it's due.
- **Nobody is paged when the controller itself ends early,** as on SIGTERM. The log doesn't say so
  either, and the night goes on unwatched.
- **A log reader that stalls stops the pages too.** With a full pipe, the first warning was paged,
  and an overdue job's wasn't until the pipe was read, 30 seconds later. The ticket asks for pages
  "just as often while the log can't be written".
- **A bad night sends many pages.** Twenty jobs on two processors sent 54 in under a minute with
  `--report 1h`. Of those, 13 said that work can't fit, since each new set of names is a new warning.
- **Last night's count can pass for tonight's.** A job that had already ended, with a full count from
  23 hours before its deadline, "finished with 23h00m to spare", and the exit code was 0.
- **Some jobs that finished are called incomplete:** one that removes its progress file as it exits,
  and one whose pid has gone to another process by the time the controller starts. The controller
  then waits for that stranger to end.
- **A job whose later records cost more can be made late.** One whose last fifth cost 15 times as
  much was lowered to nice 9 and missed its deadline. Left alone, it had 1.8 seconds to spare.
- **A job that you stop during a pause is resumed,** and one stays stopped if the controller and its
  standby both get SIGKILL.

### What else I tried, and found right
- Alerts that hang, fail or are moved away in the night, odd names, the script's environment, a
  controller that's suspended for 33 seconds during a run or starts with SIGCHLD ignored, and a log
  that's a closed pipe or a closed descriptor.
- SIGHUP under `nohup`, and SIGKILL in a pause followed by a restart. The new controller gave one
  false `someone else has stopped` warning before the old standby resumed the job.
- A progress file that's a FIFO, a link whose target comes later, or is replaced at each count. Up
  to 10^17 records with `--look-ahead`, and seven forms of `TZ`.

I didn't try control groups, quotas or jobs of another user, which can't be set up here. I read the
code that looks ahead, but didn't run it with several jobs.
