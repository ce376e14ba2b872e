#!/usr/bin/env python3
"""Starts real jobs from a terminal, and ends what started them."""
import sys

sys.dont_write_bytecode = True
from helpers.rig import NEXT_WEEK, SOON, Night, holds_for, is_running, is_stopped, wait_until
from helpers.terminal import Terminal, job

RECORDS = 20_000
NORTH, SOUTH = job("north", RECORDS), job("south", RECORDS)


def start(night, line):
    """Returns once north is known to be behind, by when south could have been paused."""
    terminal = Terminal(night)
    terminal.type(line)
    terminal.started("north", RECORDS, SOON)
    south = terminal.started("south", RECORDS, NEXT_WEEK)
    night.control()
    night.wait_for_log("north is forecast to be")
    return terminal, south


def expect_to_be_paused_and_live(south):
    for _ in range(2):
        wait_until("south is paused", lambda: is_stopped(south), seconds=10)
        wait_until("south runs again", lambda: not is_stopped(south))
    assert is_running(south)


def expect_warnings(night, count):
    log = night.log()
    assert log.count("north won't be paused") == log.count("south won't be paused") == count


with Night("a job under nohup isn't paused until its shell has exited") as night:
    terminal, south = start(night, f"nohup {NORTH} & nohup {SOUTH} &")
    holds_for(2, "south runs", lambda: not is_stopped(south))
    terminal.log_out()
    expect_to_be_paused_and_live(south)
    expect_warnings(night, 1)

for place, ending in [("foreground", ""), ("background", "&")]:
    with Night(f"a job isn't paused until its script, in the {place}, has ended") as night:
        script = f"{NORTH} & {SOUTH} & until rm done 2>/dev/null; do sleep 0.1; done"
        _, south = start(night, f"sh -c '{script}' {ending}")
        holds_for(2, "south runs", lambda: not is_stopped(south))
        open("done", "w").close()
        expect_to_be_paused_and_live(south)
        expect_warnings(night, 1)

with Night("a job in the foreground isn't paused, even if it leads its session") as night:
    _, south = start(night, f"({NORTH} &); exec {SOUTH}")
    holds_for(2, "south runs", lambda: not is_stopped(south))
    assert night.log().count("south won't be paused while it's in a terminal's foreground") == 1

with Night("a job under setsid is paused, and outlives its terminal") as night:
    terminal, south = start(night, f"setsid sh -c '{NORTH} & {SOUTH} & wait'")
    wait_until("south runs", lambda: not is_stopped(south))
    wait_until("south is paused", lambda: is_stopped(south))
    terminal.log_out()
    expect_to_be_paused_and_live(south)
    expect_warnings(night, 0)
