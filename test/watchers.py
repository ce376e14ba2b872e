#!/usr/bin/env python3
"""Pauses real jobs whose processes watch for stopped children."""
import os
import sys

sys.dont_write_bytecode = True
from helpers.parents import SCRIPT, WRAPPER
from helpers.rig import NEXT_WEEK, SOON, Night, is_stopped, wait_until

with Night("no parent notices a pause") as night:
    night.busy("north", SOON)

    # A parent notices only if it loses a race with its child, so this job has several.
    south = night.busy("south", NEXT_WEEK, under=(WRAPPER + SCRIPT) * 3)
    night.control()
    for _ in range(15):
        wait_until("south is paused", lambda: is_stopped(south))
        wait_until("south runs again", lambda: not is_stopped(south), seconds=10)
    assert not os.path.exists("steps") and "someone else has stopped" not in night.log()
