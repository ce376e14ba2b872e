#!/usr/bin/env python3
"""Slowing does a job no harm, and a job that's crowded out is helped. This needs a quiet machine.

Run it in an empty folder, with the built program's path in PROGRAM. Arguments choose cases.
"""
import os
import sys

sys.dont_write_bytecode = True
sys.path.insert(0, os.path.join(os.path.dirname(os.path.abspath(__file__)), "..", "test"))
import parents
from rig import Night, work

OPTIONS = "--interval 1s --margin 2s"


def case_1():
    for _ in range(12):
        with Night("a script with job control waits for all of its step") as night:
            night.add("north", work("north", 2400), 2400, 20)
            night.add("south", parents.script(work("south", 1000)), 1000, 300)
            assert night.control(OPTIONS).wait(60) == 0 and "pausing south" in night.log()
            with open("steps") as steps:
                assert steps.read() == "0 1000\n"


def case_2():
    for _ in range(12):
        with Night("a wrapper that stops when its child does isn't left stopped") as night:
            night.add("north", work("north", 2400), 2400, 20)
            night.add("south", parents.wrapper(work("south", 1000)), 1000, 300)
            assert night.control(OPTIONS).wait(20) == 0 and "pausing south" in night.log()


for number in sys.argv[1:] or range(1, 3):
    globals()[f"case_{number}"]()
