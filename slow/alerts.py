#!/usr/bin/env python3
"""Alerts in nights with real deadlines. This needs a machine that's quiet.

Run it in an empty folder, with the built program's path in PROGRAM. Arguments name cases.
"""
import os
import signal
import sys
import time

sys.dont_write_bytecode = True
sys.path.insert(0, os.path.join(os.path.dirname(os.path.abspath(__file__)), "..", "test"))
from helpers.pages import add_ended, paged, warnings, write_page
from helpers.rig import BY_THE_SECOND, Night, is_stopped, run_cases, wait_until

OPTIONS = f"{BY_THE_SECOND} --report 1h --alert ./page"
FOUR = ["can't fit", "is forecast to be", "was due", "north finished"]


def expect_four():
    assert len(paged()) == 4 and all(any(words in line for line in paged()) for words in FOUR)


def on_time():
    with Night("nothing is passed on if there's no warning") as night:
        write_page()
        night.busy("north", 60, seconds=5)
        night.busy("south", 60, seconds=5)
        assert night.control(OPTIONS).wait(60) == 0 and paged() == []


def late():
    with Night("each warning is passed on as it's given") as night:
        write_page()
        night.busy("north", 12, seconds=20)
        controller = night.control(OPTIONS)
        wait_until("two are passed on", lambda: len(paged()) == 2, seconds=8)
        assert controller.wait(60) == 1 and sorted(paged()) == sorted(warnings(night))
        expect_four()


def repeats():
    with Night("each repeat is passed on") as night:
        write_page()
        night.busy("north", 12, seconds=20)
        assert night.control(f"{OPTIONS} --report 3s").wait(60) == 1
        assert len(paged()) > 4 and sorted(paged()) == sorted(warnings(night))


def failing():
    with Night("each failure is logged") as night:
        write_page("echo hello; echo hello >&2; exit 3")
        night.busy("north", 12, seconds=20)
        assert night.control(OPTIONS).wait(60) == 2 and "hello" not in night.log()
        assert night.log().count("warning: the alert failed: ./page exited with code 3\n") == 4
        expect_four()


def full_disk():
    with Night("a full disk changes no alert") as night, open("/dev/full", "w") as full:
        write_page()
        night.busy("north", 12, seconds=20)
        assert night.control(OPTIONS, stdout=full).wait(60) == 2
        expect_four()


def hanging():
    with Night("a run is ended after 30 seconds") as night:
        write_page("trap '' TERM; sleep 60")
        add_ended(night, "north")
        start = time.monotonic()
        assert night.control(OPTIONS).wait(32) == 2 and time.monotonic() - start > 30
        assert "warning: the alert failed: ./page took over 30s" in night.log()


def suspended():
    with Night("a run that ends while the controller is suspended hasn't failed") as night:
        write_page("sleep 1")
        add_ended(night, "north")
        controller = night.control(OPTIONS)
        wait_until("the run has begun", paged)
        time.sleep(0.2)
        controller.send_signal(signal.SIGSTOP)
        time.sleep(31)
        controller.send_signal(signal.SIGCONT)
        assert controller.wait(5) == 1


def crowd():
    with Night("1,000 runs that hang make no pause longer, and no signal slower") as night:
        write_page("exec sleep 60")
        for n in range(1000):
            add_ended(night, f"job{n}")
        night.busy("north", 12, seconds=20)
        south = night.busy("south", 9000, seconds=20)
        controller = night.control(f"{OPTIONS} --report 0s")
        for _ in range(5):
            wait_until("south is paused", lambda: is_stopped(south))
            wait_until("south runs again", lambda: not is_stopped(south), seconds=0.9)
        controller.terminate()
        assert controller.wait(1) == -signal.SIGTERM and "held up" not in night.log()
        assert len(paged()) > 1000
        assert night.log().count("the alert failed") == len(warnings(night))


run_cases(on_time, late, repeats, failing, full_disk, hanging, suspended, crowd)
