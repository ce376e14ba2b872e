"""A job that runs a child for each record of 50 ms: spawner.py PROGRESS RECORDS AT_ONCE THREADS

It also has that many threads that only sleep.
"""
import os
import sys
import threading
import time

sys.dont_write_bytecode = True
from work import report_each, spend

progress, (records, at_once, threads) = sys.argv[1], map(int, sys.argv[2:])
started = 0


def idle():
    while True:
        time.sleep(0.5)


def start_child():
    global started
    started += 1
    if os.fork() == 0:
        spend(0.05)
        os._exit(0)


def record(_):
    if started < records:
        start_child()
    os.wait()


for _ in range(threads):
    threading.Thread(target=idle, daemon=True).start()
for _ in range(at_once - 1):
    start_child()
report_each(progress, range(1, records + 1), record)
