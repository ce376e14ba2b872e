"""A busy worker that reports each record of 5 ms: work.py PROGRESS FROM TO"""
import os
import signal
import sys
import time


def spend(seconds):
    until = time.process_time() + seconds
    while time.process_time() < until:
        pass


def work(path, first, last, record=lambda: spend(0.005)):
    signal.alarm(240)
    file = os.open(path, os.O_WRONLY | os.O_CREAT)
    for done in range(first + 1, last + 1):
        record()
        os.pwrite(file, b"%d\n" % done, 0)


if __name__ == "__main__":
    work(sys.argv[1], int(sys.argv[2]), int(sys.argv[3]))
