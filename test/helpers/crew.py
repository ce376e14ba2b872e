"""A job with several workers: crew.py PROGRESS HABIT KIND WORKERS RECORDS COST

KIND is processes or threads, and COST is a record's processor time in seconds. HABIT is one of:
  busy     they all work without rest
  turns    each does one record and hands over to the next
  fed      a record arrives for each at once, every 200 ms on a fixed clock
  spawned  the same, but new workers are started each time
"""
import hashlib
import mmap
import os
import signal
import sys
import threading
import time

path, habit, kind = sys.argv[1:4]
workers, records, cost = int(sys.argv[4]), int(sys.argv[5]), float(sys.argv[6])
counts = memoryview(mmap.mmap(-1, 8 * workers)).cast("q")
batons = [os.pipe() for _ in range(workers)] if habit == "turns" else []
file = os.open(path, os.O_WRONLY | os.O_CREAT)
start = time.monotonic()


def report():
    os.pwrite(file, b"%9d\n" % sum(counts), 0)


def wait_for_reading(number):
    time.sleep(max(start + 0.2 * (number + 1) - time.monotonic(), 0))


def work(worker, numbers):
    signal.alarm(120)
    for number in numbers:
        if habit == "fed":
            wait_for_reading(number)
        if batons:
            os.read(batons[worker][0], 1)
        until = time.thread_time() + cost
        while time.thread_time() < until:
            hashlib.sha512(bytes(100_000))  # This lets go of Python's lock, so threads run at once.
        counts[worker] += 1
        report()
        if batons:
            os.write(batons[(worker + 1) % workers][1], b".")


def run_workers(numbers):
    if kind == "threads":
        threads = [threading.Thread(target=work, args=(n, numbers)) for n in range(workers)]
        for thread in threads:
            thread.start()
        for thread in threads:
            thread.join()
    else:
        for worker in range(workers):
            if os.fork() == 0:
                work(worker, numbers)
                os._exit(0)
        for _ in range(workers):
            os.wait()


signal.alarm(120)
if batons:
    os.write(batons[0][1], b".")
if habit == "spawned":
    for reading in range(records // workers):
        wait_for_reading(reading)
        run_workers([reading])
else:
    run_workers(range(records // workers))
report()
