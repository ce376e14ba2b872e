#!/usr/bin/env python3
"""Jobs give the time that they have to spare, and no more. This needs a machine that's quiet.

Run it in an empty folder, with the built program's path in PROGRAM. Arguments name cases.
"""
import os
import sys

sys.dont_write_bytecode = True
sys.path.insert(0, os.path.join(os.path.dirname(os.path.abspath(__file__)), "..", "test"))
from helpers.rig import BY_THE_SECOND, Night, run_cases


def expect_night(title, jobs, options="", late=(), paused=()):
    """Each job has its seconds of work, and the second at which it's due."""
    with Night(title) as night:
        for name, (seconds, due_in) in jobs.items():
            night.busy(name, due_in, seconds)
        exit_code = night.control(f"{BY_THE_SECOND} {options}").wait(140)
        log = night.log()
        assert [name for name in jobs if f"{name} finished with" not in log] == list(late)
        assert all(f"pausing {name}" in log for name in paused)
        assert exit_code == (1 if late else 0)


def four_jobs(options=""):
    jobs = dict(north=(40, 65), east=(25, 85), south=(15, 105), west=(15, 85))
    title = f"only north is late with options '{options}'"
    expect_night(title, jobs, options, late=["north"], paused=["south"])


def hopeless_job():
    jobs = dict(north=(60, 12), east=(20, 68), south=(30, 112))
    expect_night("no job is made late for one that can't be on time", jobs, late=["north"])


def four_jobs_with_floor():
    four_jobs("--floor 10")


def four_jobs_looking_ahead():
    four_jobs("--look-ahead")


def giving_together():
    jobs = dict(north=(10, 22), east=(20, 90), south=(20, 90))
    expect_night("two jobs give together", jobs, paused=["east", "south"])


def time_already_gained():
    jobs = dict(north=(15, 32), east=(15, 50), south=(15, 200))
    expect_night("east gives the time that it has already gained", jobs)


run_cases(
    four_jobs, hopeless_job, four_jobs_with_floor, four_jobs_looking_ahead, giving_together,
    time_already_gained)
