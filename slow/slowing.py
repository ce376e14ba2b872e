#!/usr/bin/env python3
"""Slowing does a job no harm, and a job that's crowded out is helped. This needs a quiet machine.

Run it in an empty folder, with the built program's path in PROGRAM. Arguments name cases.
"""
import os
import re
import sys

sys.dont_write_bytecode = True
sys.path.insert(0, os.path.join(os.path.dirname(os.path.abspath(__file__)), "..", "test"))
from helpers import parents
from helpers.rig import ALL_CPUS, BY_THE_SECOND, OTHER_CPUS, Night, children_niceness, holds_for
from helpers.rig import is_running, locker, nice_steps, run_cases, spawner, wait_until


def job_control():
    for _ in range(12):
        with Night("a script with job control waits for all of its step") as night:
            night.busy("north", 20, seconds=12)
            night.busy("south", 300, seconds=5, under=parents.SCRIPT)
            assert night.control(BY_THE_SECOND).wait(60) == 0 and "pausing south" in night.log()
            with open("steps") as steps:
                assert steps.read() == "0 1000\n"


def stopping_wrapper():
    for _ in range(12):
        with Night("a wrapper that stops when its child does isn't left stopped") as night:
            night.busy("north", 20, seconds=12)
            night.busy("south", 300, seconds=5, under=parents.WRAPPER)
            assert night.control(BY_THE_SECOND).wait(20) == 0 and "pausing south" in night.log()


def shared_lock():
    other = OTHER_CPUS[:1]
    for kind in ["flock", "reopened", "fcntl"]:
        with Night(f"west outlives south's hold on a lock of the kind {kind}") as night:
            night.busy("north", 40, seconds=30)
            night.add("south", locker("south", 20_000, kind, hold=0.002), 20_000, 600)
            west = night.add("west", locker("west", 4000, kind, hold=0.0002), 4000, 600, cpus=other)
            night.control(BY_THE_SECOND)
            wait_until("west has ended", lambda: not is_running(west), seconds=120)
            with open("west") as count:
                assert count.read() == "4000\n"


def own_lock():
    with Night("a lock of south's own doesn't spare it") as night:
        night.busy("north", 21, seconds=12)
        night.busy("south", 3000, under=["flock", "own"])
        night.control(BY_THE_SECOND)
        night.wait_for_log("north finished")
        assert "north finished with" in night.log() and "pausing south" in night.log()


def start_five_jobs(night, south_due):
    four = ALL_CPUS[:4]
    assert len(four) == 4, "this needs four processors"
    for name in ["north", "east", "west", "center"]:
        night.busy(name, 165, seconds=150, cpus=four)
    south = night.busy("south", south_due, seconds=40, cpus=four)
    night.control(f"{BY_THE_SECOND} --floor 10 --pause 0s")
    return south


def four_processors():
    for _ in range(5):
        with Night("lowering doesn't make south late on four processors") as night:
            start_five_jobs(night, south_due=108)
            wait_until("south has ended", lambda: "south finished" in night.log(), seconds=200)
            assert "south finished with" in night.log()

    with Night("south is lowered there if it can afford that") as night:
        start_five_jobs(night, south_due=3600)
        night.wait_for_log("lowered south")


def nice_workers():
    for floor in [10, 15]:
        with Night(f"no worker of south's is past a floor of {floor}") as night:
            night.busy("north", 60)
            south = night.add("south", nice_steps("south", 20_000), 20_000, 36_000)
            night.control(f"{BY_THE_SECOND} --floor {floor} --pause 0s")
            holds_for(60, "none is", lambda: max(children_niceness(south), default=0) <= floor)
            assert ("lowered south" in night.log()) == (floor > 10)


def idle_threads():
    for threads in [16, 64]:
        with Night(f"a job with brief children and {threads} idle threads is helped") as night:
            night.add("north", spawner("north", 240, threads=threads), 240, 21)
            night.busy("south", 3000)
            night.control(BY_THE_SECOND)
            night.wait_for_log("north finished")
            log = night.log()
            assert "north finished with" in log and "pausing south" in log
            assert "something" not in log


def children_at_once():
    for at_once in [16, 2]:
        with Night(f"a record's cost is right with {at_once} children at once") as night:
            night.add("north", spawner("north", 240, at_once), 240, 60)
            night.control(BY_THE_SECOND)
            night.wait_for_log("to spare")
            assert 40 <= float(re.search(r"  north +\S+ +(\S+)", night.log())[1]) <= 70


run_cases(
    job_control, stopping_wrapper, shared_lock, own_lock, four_processors, nice_workers,
    idle_threads, children_at_once)
