#!/usr/bin/env python3
"""Runs a real controller whose log can't be written."""
import os
import re
import resource
import signal
import subprocess
import sys

sys.dont_write_bytecode = True
from helpers.rig import NEXT_WEEK, SOON, Night, holds_for, is_stopped, wait_until


def start(night, **outputs):
    night.busy("north", SOON)
    south = night.busy("south", NEXT_WEEK)
    controller = night.control(**outputs)
    for _ in range(5):
        wait_until("south is paused", lambda: is_stopped(south), seconds=10)
        wait_until("south runs again", lambda: not is_stopped(south))
    return controller


def expect_exit_with_jobs(night, controller):
    holds_for(0.5, "the controller runs", lambda: controller.poll() is None)
    for job in night.jobs:
        os.kill(job["pid"], signal.SIGKILL)
    assert controller.wait(10) == 2


def closed_after_one_line(night):
    head = subprocess.Popen(["head", "-1"], stdin=subprocess.PIPE, stdout=subprocess.DEVNULL)
    night.children.append(head)
    return head.stdin


for title, open_log in [
    ("a full disk", lambda _: open("/dev/full", "w")), ("a closed pipe", closed_after_one_line),
]:
    with Night(f"jobs are helped in spite of {title}, which is said once") as night:
        expect_exit_with_jobs(night, start(night, stdout=open_log(night)))
        assert re.fullmatch("meter-batches: the log can't be written.*\n", night.log())

    with Night(f"jobs are helped if standard error has {title} too") as night:
        log = open_log(night)
        expect_exit_with_jobs(night, start(night, stdout=log, stderr=log))


def limit_files(pid, size):
    resource.prlimit(pid, resource.RLIMIT_FSIZE, (size, resource.RLIM_INFINITY))


with Night("the log resumes on a new line when there's room, with the warnings that hold") as night:
    controller = start(night, stderr=subprocess.DEVNULL, prepare=lambda: limit_files(0, 12))
    limit_files(controller.pid, resource.RLIM_INFINITY)
    night.wait_for_log("north is forecast to be")
    assert re.match(r"\S{8} wat\n\S{8} ", night.log()) and "watching" not in night.log()
    expect_exit_with_jobs(night, controller)
