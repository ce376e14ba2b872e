#!/usr/bin/env python3
"""Pauses real jobs that lock files."""
import sys

sys.dont_write_bytecode = True
from helpers.rig import ALL_CPUS, NEXT_WEEK, SOON, Night, holds_for, is_running, is_stopped, locker
from helpers.rig import wait_until

RECORDS = 20_000

for kind in ["flock", "reopened", "fcntl"]:
    with Night(f"a job isn't paused if it shares a lock of the kind {kind}") as night:
        night.busy("north", SOON)
        command = locker("south", RECORDS, kind, hold=0.002)
        south = night.add("south", command, RECORDS, NEXT_WEEK)
        command = locker("west", RECORDS, kind, hold=0.0002)
        west = night.add("west", command, RECORDS, 600, cpus=ALL_CPUS)
        night.control("--interval 1s")
        wait_until("it's found", lambda: "share a lock" in night.log() or not is_running(west))
        holds_for(2, "both run", lambda: is_running(west) and not is_stopped(south))
        assert night.log().count("south, west won't be paused while they share a lock") == 1

with Night("a job is paused if its lock is its own") as night:
    night.busy("north", SOON)
    night.busy("south", NEXT_WEEK, under=["flock", "own"])
    night.control()
    night.wait_for_log("pausing south")
    holds_for(2, "there's no warning", lambda: "share a lock" not in night.log())
