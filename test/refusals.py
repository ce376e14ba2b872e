#!/usr/bin/env python3
"""Runs a real controller, and the real renice, whose calls Linux refuses."""
import os
import signal
import sys

sys.dont_write_bytecode = True
from helpers import seccomp
from helpers.rig import NEXT_WEEK, SOON, Night, holds_for, is_stopped, niceness, wait_until

START = os.nice(0)
FLOOR = START + 3
PAUSES = [signal.SIGSTOP, signal.SIGCONT]

if FLOOR > 19 or not seccomp.NUMBERS:
    with open(os.environ["SKIP_FILE"], "w") as skip:
        skip.write("this needs room to lower a priority, and an x86-64 or ARM64 processor")
    sys.exit(0)


def start(night, **refused):
    night.busy("north", SOON)
    south = night.busy("south", NEXT_WEEK, in_thread=1)  # Each thread's renice is refused.
    controller = night.control(f"--floor {FLOOR}", prepare=lambda: seccomp.refuse(**refused))
    return south, controller


with Night("a job that can't be paused is still lowered") as night:
    south, _ = start(night, signals=PAUSES)
    wait_until("south is at the floor", lambda: niceness(south) == {FLOOR}, seconds=60)
    assert night.log().count("south can't be paused: access is denied") == 1

with Night("a job that can't be lowered is still paused, and resumed") as night:
    south, _ = start(night, priorities=True)
    night.wait_for_log("the priority of south can't be lowered: renice: ")
    wait_until("south is paused", lambda: is_stopped(south))
    wait_until("south runs again", lambda: not is_stopped(south))
    assert niceness(south) == {START} and "lowered south" not in night.log()

with Night("a controller that may do neither says each once, and goes on watching") as night:
    south, controller = start(night, signals=PAUSES, priorities=True)
    night.wait_for_log("can't be lowered")
    holds_for(3, "south is as it was", lambda: not is_stopped(south) and niceness(south) == {START})
    log = night.log()
    assert log.count("can't be paused") == 1 and log.count("can't be lowered") == 1
    assert "pausing" not in log and "resumed" not in log and controller.poll() is None
