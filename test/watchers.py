#!/usr/bin/env python3
"""Pauses real jobs whose processes watch for stopped children."""
import os
import sys

sys.dont_write_bytecode = True
from helpers.parents import script, wrapper
from helpers.rig import NEXT_WEEK, SOON, Night, is_stopped, wait_until, work

RECORDS = 20_000

with Night("no parent notices a pause") as night:
    night.worker("north", SOON)

    # A parent notices only if it loses a race with its child, so this job has several.
    command = work("south", RECORDS)
    for parent in [script, wrapper] * 3:
        command = parent(command)
    south = night.add("south", command, RECORDS, NEXT_WEEK)
    night.control()
    for _ in range(15):
        wait_until("south is paused", lambda: is_stopped(south))
        wait_until("south runs again", lambda: not is_stopped(south), seconds=10)
    assert not os.path.exists("steps") and "someone else has stopped" not in night.log()
