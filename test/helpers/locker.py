"""A worker that takes a lock for a part of each record: locker.py PROGRESS RECORDS FILE KIND HOLD

It exits with 1 if it waits half a second for the lock. HOLD is in seconds, and KIND is one of:
  flock     it keeps the file open, and waits in flock
  reopened  the same, but it opens the file for each record
  fcntl     it keeps trying for an fcntl lock, as SQLite does
"""
import fcntl
import os
import sys
import time

sys.dont_write_bytecode = True
from work import RECORD, report_each, spend

progress, records, path, kind, hold = sys.argv[1:]
kept = None if kind == "reopened" else os.open(path, os.O_RDWR | os.O_CREAT)
lock = fcntl.lockf if kind == "fcntl" else fcntl.flock


def take(file):
    while True:
        try:
            return lock(file, fcntl.LOCK_EX | (fcntl.LOCK_NB if kind == "fcntl" else 0))
        except OSError:
            time.sleep(0.001)


def record(_):
    file = kept or os.open(path, os.O_RDWR | os.O_CREAT)
    asked = time.monotonic()
    take(file)
    if time.monotonic() - asked > 0.5:
        sys.exit(f"{progress} gave up waiting for {path}")
    spend(float(hold))
    lock(file, fcntl.LOCK_UN)
    if not kept:
        os.close(file)
    spend(RECORD - float(hold))


report_each(progress, range(1, int(records) + 1), record)
