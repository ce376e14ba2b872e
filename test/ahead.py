#!/usr/bin/env python3
"""Looking ahead with real processes. The cases with real deadlines are in slow/lookahead.py."""
import sys

sys.dont_write_bytecode = True
from helpers.rig import Night, wait_until

with Night("south counts on north's end, and the table shows that") as night:
    night.busy("north", 600, seconds=40)
    night.busy("south", 600, seconds=100)
    controller = night.control("--look-ahead --report 0s")

    def has_gained():
        return any(len(row) == 11 and row[9] != row[10] for row in night.rows("south"))

    wait_until("south's outlook isn't the one at this share", has_gained)
    controller.terminate()
    controller.wait(10)
    assert "at this share" in night.log()
