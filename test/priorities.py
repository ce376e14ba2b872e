#!/usr/bin/env python3
"""Lowers the priorities of real processes."""
import os
import sys

sys.dont_write_bytecode = True
from helpers.rig import NEXT_WEEK, SOON, Night, children_niceness, holds_for, nice_steps, niceness
from helpers.rig import wait_until

START = os.nice(0)
FLOOR = START + 4

if FLOOR > 19:
    with open(os.environ["SKIP_FILE"], "w") as skip:
        skip.write("this script's own priority leaves no room to lower one")
    sys.exit(0)

with Night("every thread is lowered, to the floor and no further") as night:
    # A renice of the process alone would miss the thread that does the work.
    north = night.busy("north", SOON, in_thread=1)
    south = night.busy("south", NEXT_WEEK, in_thread=1)
    night.control(f"--floor {FLOOR} --pause 0s")
    wait_until("south is at the floor", lambda: niceness(south) == {FLOOR}, seconds=60)
    holds_for(4, "it stays there", lambda: niceness(south) == {FLOOR} and niceness(north) == {START})
    assert f"lowered south to nice {START + 3}, to help north" in night.log()

with Night("workers that are started with nice reach the floor, and go no further") as night:
    night.busy("north", SOON)
    south = night.add("south", nice_steps("south", 20_000, added=2), 20_000, NEXT_WEEK)
    night.control(f"--floor {FLOOR} --pause 0s")
    wait_until("south is lowered", lambda: niceness(south) != {START}, seconds=60)
    wait_until("a worker is that low", lambda: max(children_niceness(south), default=-20) >= FLOOR)
    holds_for(4, "none is lower", lambda: all(nice <= FLOOR for nice in children_niceness(south)))
