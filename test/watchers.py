#!/usr/bin/env python3
"""Pauses real jobs whose processes watch for stopped children."""
import os
import sys

sys.dont_write_bytecode = True
from parents import script, wrapper
from rig import Night, is_stopped, wait_until, work

SOON, NEXT_WEEK, RECORDS = 60, 7 * 86400, 20_000
CPUS = [min(os.sched_getaffinity(0))]  # The other scripts crowd the last one.

with Night("no parent notices a pause") as night:
    night.worker("north", SOON, cpus=CPUS)

    # A parent notices only if it loses a race with its child, so this job has several.
    command = work("south", RECORDS)
    for parent in [script, wrapper] * 3:
        command = parent(command)
    south = night.add("south", command, RECORDS, NEXT_WEEK, cpus=CPUS)
    night.control()
    for _ in range(15):
        wait_until("south is paused", lambda: is_stopped(south))
        wait_until("south runs again", lambda: not is_stopped(south), seconds=10)
    assert not os.path.exists("steps") and "someone else has stopped" not in night.log()
