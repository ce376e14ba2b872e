"""The plain busy job, which reports each record of 5 ms: work.py PROGRESS LAST [OPTION=NUMBER ...]

  first=N      it carries on from that count, as one step of a script does
  period=S     a record arrives only every S seconds, so it mostly waits on something else
  reported=N   it reports no record after that one, as if it were stuck in a loop
  wrap_up=S    it stays busy for that many seconds after its last record
  in_thread=1  a second thread does the work, since Linux keeps a priority for each thread
"""
import os
import signal
import sys
import threading
import time

RECORD = 0.005


def spend(seconds):
    until = time.process_time() + seconds
    while time.process_time() < until:
        pass


def report_each(path, numbers, do_record, reported=float("inf")):
    """The job ends by itself after four minutes at most."""
    signal.alarm(240)
    file = os.open(path, os.O_WRONLY | os.O_CREAT)
    for done in numbers:
        do_record(done)
        if done <= reported:
            os.pwrite(file, b"%d\n" % done, 0)


def work(path, last, first=0, period=0, reported=float("inf"), wrap_up=0):
    start, spent_before = time.monotonic(), time.process_time()

    def do_record(done):
        if period:
            time.sleep(max(start + period * (done - first) - time.monotonic(), 0))

        # Reporting is a part of a record's cost, so that tests can count on when the job will end.
        spend(spent_before + RECORD * (done - first) - time.process_time())

    report_each(path, range(int(first) + 1, last + 1), do_record, reported)
    spend(wrap_up)


if __name__ == "__main__":
    options = {name: float(value) for name, value in (word.split("=") for word in sys.argv[3:])}
    arguments = (sys.argv[1], int(sys.argv[2]))
    if options.pop("in_thread", 0):
        threading.Thread(target=work, args=arguments, kwargs=options).start()
    else:
        work(*arguments, **options)
