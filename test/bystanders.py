#!/usr/bin/env python3
"""Checks on real processes that the controller touches only what it should."""
import fcntl
import os
import signal
import subprocess
import sys
import termios
import time

sys.dont_write_bytecode = True
from helpers.rig import NEXT_WEEK, SOON, Night, holds_for, is_stopped, niceness, wait_until

START = os.nice(0)
FLOOR = min(START + 3, 19)

# This starts a grandchild in a session of its own, and then becomes the worker.
WRAPPER = """sh -c 'setsid sleep 100 & echo $! > new; mv new grandchild; wait' & exec "$@" """

with Night("a job's descendants are slowed, and a stranger in its process group isn't") as night:
    night.busy("north", SOON)
    south = night.busy("south", NEXT_WEEK, under=["sh", "-c", WRAPPER, "sh"])
    wait_until("there's a grandchild", lambda: os.path.exists("grandchild"))
    with open("grandchild") as file:
        grandchild = int(file.read())
    stranger = subprocess.Popen(["sleep", "100"]).pid
    assert os.getpgid(stranger) == os.getpgid(south)
    try:
        night.control(f"--floor {FLOOR}")
        wait_until("the grandchild is lowered", lambda: niceness(grandchild) == {FLOOR}, seconds=60)
        wait_until("the grandchild is paused", lambda: is_stopped(grandchild))
        holds_for(1.5, "the stranger runs", lambda: not is_stopped(stranger))
        assert niceness(stranger) == {START}
    finally:
        os.kill(grandchild, signal.SIGKILL)


def is_no_longer_filling(pipe):
    unread = fcntl.ioctl(pipe, termios.FIONREAD, bytes(4))
    time.sleep(2)
    return fcntl.ioctl(pipe, termios.FIONREAD, bytes(4)) == unread != bytes(4)


with Night("a job that's stopped while the controller waits to print stays stopped") as night:
    night.busy("north", SOON)
    south = night.busy("south", NEXT_WEEK)
    reader, writer = os.pipe()
    room = fcntl.fcntl(writer, fcntl.F_SETPIPE_SZ, 4096)
    os.write(writer, b"\n" * (room - 4096))
    night.control("--report 0s", stdout=writer)
    wait_until("the pipe is full", lambda: is_no_longer_filling(reader))
    os.kill(south, signal.SIGSTOP)
    with open("log", "a") as log:
        night.children.append(subprocess.Popen(["cat"], stdin=reader, stdout=log, process_group=0))
    night.wait_for_log("someone else has stopped south")
    holds_for(1.5, "south stays stopped", lambda: is_stopped(south))
    assert "pausing south" in night.log()
