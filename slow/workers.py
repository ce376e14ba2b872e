#!/usr/bin/env python3
"""Whole nights for jobs with several workers, which need a machine that's otherwise quiet.

Run it in an empty folder, with the built program's path in PROGRAM.
"""
import os
import re
import sys

sys.dont_write_bytecode = True
sys.path.insert(0, os.path.join(os.path.dirname(os.path.abspath(__file__)), "..", "test"))
from helpers.rig import ALL_CPUS, BY_THE_SECOND, Night

OPTIONS = f"{BY_THE_SECOND} --floor 10"
FOUR = ALL_CPUS[:4]


def expect_no_help(night):
    assert night.control(OPTIONS).wait(60) == 1
    log = night.log()
    assert not re.search("pausing|lowered|waiting for processors", log)
    assert re.search("north is forecast to be .* late, and is waiting on something other than", log)
    assert re.search("  north .* something else", log)
    assert re.search(r"north finished 10\.\ds late", log)


def expect_help(night):
    assert night.control(OPTIONS).wait(60) == 0
    assert "pausing south at times, to help north" in night.log()


for habit, kind in [("fed", "processes"), ("fed", "threads"), ("spawned", "processes")]:
    with Night(f"eight {habit} {kind} wait for readings") as night:
        night.crew("north", 15, habit, workers=8, records=1000, cost=0.005, kind=kind)
        night.busy("south", 200, seconds=25)
        expect_no_help(night)

with Night("they wait for readings with the machine to themselves") as night:
    night.crew("north", 15, "fed", workers=8, records=1000, cost=0.005)
    expect_no_help(night)

with Night("1,000 threads wait for readings") as night:
    night.crew("north", 15, "fed", workers=1000, records=125_000, cost=0, kind="threads")
    night.busy("south", 200, seconds=20)
    expect_no_help(night)

if len(FOUR) == 4:
    with Night("32 workers wait for readings on four processors") as night:
        night.crew("north", 15, "fed", workers=32, records=4000, cost=0.005, cpus=FOUR)
        night.crew("south", 200, "busy", workers=4, records=8000, cost=0.01, cpus=FOUR)
        expect_no_help(night)
else:
    print("skipped the night that needs four processors")

with Night("four busy workers are short of processors") as night:
    night.crew("north", 26, "busy", workers=4, records=1500, cost=0.01)
    night.crew("south", 200, "busy", workers=4, records=1500, cost=0.01)
    expect_help(night)

with Night("four workers that take turns are short of processors") as night:
    night.crew("north", 26, "turns", workers=4, records=300, cost=0.05)
    night.busy("south", 200, seconds=15)
    expect_help(night)
