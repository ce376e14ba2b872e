#!/usr/bin/env python3
"""Whole nights for jobs that are started from a terminal, on a machine that's otherwise quiet.

Run it in an empty folder, with the built program's path in PROGRAM.
"""
import datetime
import os
import subprocess
import sys

sys.dont_write_bytecode = True
TOP = os.path.join(os.path.dirname(os.path.abspath(__file__)), "..")
sys.path.insert(0, os.path.join(TOP, "test"))
from helpers.rig import BY_THE_SECOND, Night, holds_for, is_running, is_stopped, niceness
from helpers.rig import wait_until
from helpers.terminal import Terminal, job

NORTH, SOUTH = job("north", 3000), job("south", 3000)
UNDER_SETSID = f"setsid sh -c '{NORTH} & {SOUTH} & wait'"


def start(night, line):
    terminal = Terminal(night)
    terminal.type(line)
    terminal.started("north", 3000, 26)
    return terminal, terminal.started("south", 3000, 200)


def expect_all_records():
    for name in ["north", "south"]:
        with open(name) as file:
            assert int(file.read()) == 3000, f"{name} didn't do all its records"


with Night("the shell that started them under nohup exits") as night:
    terminal, south = start(night, f"nohup {NORTH} & nohup {SOUTH} &")
    controller = night.control(BY_THE_SECOND)
    holds_for(10, "south runs", lambda: not is_stopped(south))
    terminal.log_out()
    controller.wait(60)
    expect_all_records()
    assert all(night.log().count(f"{name} won't be paused") == 1 for name in ["north", "south"])

with Night("the script that started them ends") as night:
    _, south = start(night, f"sh -c '{NORTH} & {SOUTH} & sleep 10; touch ended'")
    controller = night.control(f"{BY_THE_SECOND} --floor 10")
    wait_until("the script ends", lambda: is_stopped(south) or os.path.exists("ended"))
    assert os.path.exists("ended") and min(niceness(south)) > os.nice(0)
    controller.wait(60)
    expect_all_records()
    assert "pausing south" in night.log()

with Night("they're started under setsid, and the shell exits in a pause") as night:
    terminal, south = start(night, UNDER_SETSID)
    controller = night.control(BY_THE_SECOND)
    wait_until("south is paused", lambda: is_stopped(south))
    terminal.log_out()
    assert is_stopped(south) and controller.wait(60) == 0
    expect_all_records()
    assert "be paused" not in night.log()

for reader in [None, ["head", "-1"]]:
    with Night(f"the log goes to {reader[0] if reader else 'a full disk'}") as night:
        _, south = start(night, UNDER_SETSID)
        pipe = reader and subprocess.Popen(reader, stdin=subprocess.PIPE).stdin
        controller = night.control(BY_THE_SECOND, stdout=pipe or open("/dev/full", "w"))
        wait_until("south is paused", lambda: is_stopped(south))
        assert controller.wait(60) == 2 and not is_running(south)
        expect_all_records()
        due = datetime.datetime.fromisoformat(night.jobs[0]["due"])
        assert os.path.getmtime("north") <= due.timestamp() and night.log().count("\n") == 1

with Night("README.md's example shows a pause") as night:
    with open(os.path.join(TOP, "README.md")) as file:
        build, *example = file.read().split("```sh\n")[1].split("```")[0].splitlines()

    # The program has been built already.
    assert build == "stet build -o tmp/meter-batches"
    os.makedirs("tmp", exist_ok=True)
    os.symlink(os.environ["PROGRAM"], "tmp/meter-batches")
    terminal = Terminal(night)
    for line in example:
        terminal.type(line)
    wait_until("it has ended", lambda: "south finished" in terminal.screen, seconds=60)
    assert "pausing south" in terminal.screen and "north finished with" in terminal.screen
    assert "won't be paused" not in terminal.screen
