#!/usr/bin/env python3
"""Everyday behavior with real jobs, which needs a machine that's otherwise quiet.

Run it in an empty folder, with the built program's path in PROGRAM. Arguments name cases.
"""
import datetime
import json
import os
import re
import subprocess
import sys
import time

sys.dont_write_bytecode = True
sys.path.insert(0, os.path.join(os.path.dirname(os.path.abspath(__file__)), "..", "test"))
from helpers.rig import BY_THE_SECOND, OTHER_CPUS, SOON, Night, is_stopped, locker, niceness
from helpers.rig import run_cases, wait_until

LATER = 3000


def pause_lengths(pid, seconds):
    """Watches a process for that long, and returns the length of each pause that begins."""
    end, lengths = time.monotonic() + seconds, []
    wait_until("it runs", lambda: not is_stopped(pid))
    while (since := time.monotonic()) < end:
        if is_stopped(pid):
            wait_until("it runs again", lambda: not is_stopped(pid))
            lengths.append(time.monotonic() - since)
        time.sleep(0.005)
    return lengths


def first_row(night, name):
    night.wait_for_log("outlook")
    return night.rows(name)[0]


def relative_progress_path():
    with Night("a relative progress path starts at the working folder"):
        os.makedirs("lists", exist_ok=True)
        due = datetime.datetime.now().astimezone() + datetime.timedelta(hours=1)
        job = {"name": "north", "pid": 5_000_000, "due": due.isoformat(), "records": 10}
        jobs = json.dumps([{**job, "progress": "done"}])
        for path, text in [("lists/jobs.json", jobs), ("done", "10"), ("lists/done", "3")]:
            with open(path, "w") as file:
                file.write(text)
        command = [os.environ["PROGRAM"], "run", "lists/jobs.json", *BY_THE_SECOND.split()]
        log = subprocess.check_output(command, text=True)
        assert re.search("north finished with (59m59s|1h00m) to spare", log), log


def far_deadlines():
    with Night("a deadline is shown with its date only if it's far off") as night:
        night.busy("north", 17 * 3600, seconds=20), night.busy("south", 19 * 3600, seconds=20)
        night.control(BY_THE_SECOND)
        north, south = first_row(night, "north"), first_row(night, "south")
        assert re.fullmatch(r"[\d:]{8}", north[8]) and north[9] == "16h59m to spare"
        assert re.fullmatch(r"[\d-]{10} [\d:]{8}", south[8]) and south[9] == "18h59m to spare"


def own_processor():
    with Night("a late job that has a processor to itself slows nobody") as night:
        night.busy("north", 12, seconds=20)
        south = night.busy("south", LATER, cpus=OTHER_CPUS[:1])
        night.control(f"{BY_THE_SECOND} --floor 10")
        assert not pause_lengths(south, 21) and niceness(south) == {0}
        assert first_row(night, "north")[4] == "nothing"
        assert "late, and already has all the processor time that it can use\n" in night.log()


def moved_progress_file():
    with Night("a job isn't paused while its progress file is away") as night:
        night.busy("north", SOON)
        south = night.busy("south", LATER)
        night.control(BY_THE_SECOND)
        assert pause_lengths(south, 8)
        os.rename("south", "moved")
        time.sleep(2)
        assert not pause_lengths(south, 4)
        os.rename("moved", "south")
        assert pause_lengths(south, 4) and night.log().count("south has no forecast") == 1


def wrapping_up():
    with Night("a job that's wrapping up isn't paused") as night:
        night.busy("north", SOON)
        south = night.busy("south", LATER, seconds=1, wrap_up=30)
        night.control(BY_THE_SECOND)
        time.sleep(4)
        assert not pause_lengths(south, 15) and first_row(night, "south")[9] == "wrapping up"


def short_pauses():
    with Night("a job is paused in every round, for as long as --pause says") as night:
        night.busy("north", SOON)
        south = night.busy("south", LATER)
        night.control(f"{BY_THE_SECOND} --pause 300ms")
        time.sleep(4.7)
        lengths = pause_lengths(south, 8)
        assert len(lengths) == 8 and all(0.25 < each < 0.35 for each in lengths), lengths


def lowered_with_lock():
    with Night("a job that shares a lock is still lowered") as night:
        night.busy("north", SOON)
        south = night.add("south", locker("south", 20_000, "flock", hold=0.002), 20_000, LATER)
        command = locker("west", 20_000, "flock", hold=0.0002)
        west = night.add("west", command, 20_000, LATER, cpus=OTHER_CPUS[:1])
        end = time.monotonic() + 22
        night.control(f"{BY_THE_SECOND} --floor 6")
        night.wait_for_log("south, west won't be paused while they share a lock")
        assert not pause_lengths(south, end - time.monotonic())
        assert re.findall(r"lowered (\w+) to nice (\d)", night.log()) == [
            ("south", "3"), ("south", "6")]
        assert niceness(south) == {6} and niceness(west) == {0}
        assert night.log().count("share a lock") == 1


def orphaned_helper():
    with Night("a process whose parent has ended isn't slowed with its job") as night:
        night.busy("north", SOON)
        script = """sh -c 'sleep 100 & echo $! > orphan'; exec "$@" """
        south = night.busy("south", LATER, under=["sh", "-c", script, "sh"])
        night.control(f"{BY_THE_SECOND} --floor 6")
        with open("orphan") as file:
            orphan = int(file.read())
        assert not pause_lengths(orphan, 22) and niceness(orphan) == {0}
        assert "pausing south" in night.log() and niceness(south) == {6}


run_cases(
    relative_progress_path, far_deadlines, own_processor, moved_progress_file, wrapping_up,
    short_pauses, lowered_with_lock, orphaned_helper)
