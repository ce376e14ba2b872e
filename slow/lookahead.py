#!/usr/bin/env python3
"""The cases for --look-ahead at their real length, which need a machine that's otherwise quiet.

Run it in an empty folder, with the built program's path in PROGRAM. Arguments name cases.
"""
import datetime
import os
import sys

sys.dont_write_bytecode = True
sys.path.insert(0, os.path.join(os.path.dirname(os.path.abspath(__file__)), "..", "test"))
from helpers.rig import ALL_CPUS, BY_THE_SECOND, CPU, OTHER_CPUS, Night, light_job, release
from helpers.rig import run_cases, wait_until

OPTIONS = f"{BY_THE_SECOND} --report 1s"


class Case(Night):
    def __init__(self, title):
        super().__init__(title)
        self.start = datetime.datetime.now()

    def job(self, name, seconds, due_in=200, setsid=False, **options):
        pid = self.busy(name, due_in, seconds, under=["setsid"] * setsid, **options)
        if setsid:
            self.sessions.add(pid)
        return pid

    def stranger(self, setsid=False):
        self.job("stranger", 100, setsid=setsid)
        self.jobs.pop()

    def watch(self, options=""):
        return self.control(f"{OPTIONS} --look-ahead {options}")

    def seconds(self, time):
        at = datetime.datetime.combine(self.start, datetime.time.fromisoformat(time))
        return ((at - self.start).total_seconds() + 60) % 86400 - 60

    def rows(self, name):
        return [row for row in super().rows(name) if row[7] != "-"]

    def finishes(self, name):
        return [self.seconds(row[7]) for row in self.rows(name)]

    def expect_first(self, name, finish):
        self.wait_for_log("at this share")
        expect_about(self.finishes(name)[0], finish)

    def time_of(self, text):
        return self.seconds(next(line for line in self.log().splitlines() if text in line)[:8])


def expect_about(seconds, expected):
    assert abs(seconds - expected) <= 3, f"expected about {expected}, not {seconds}"


def no_help_needed():
    with Case("south isn't warned of or helped") as night:
        night.job("north", 10, 40), night.job("south", 30, 50)
        assert night.watch().wait(60) == 0
        night.expect_first("south", 40)
        assert night.rows("south")[0][9].endswith("spare")
        assert night.rows("south")[0][10].endswith("late")
        assert "warning" not in night.log() and "pausing" not in night.log()
    with Case("without the option, north is paused for it") as night:
        night.job("north", 10, 40), night.job("south", 30, 50)
        night.control(OPTIONS)
        night.wait_for_log("pausing north at times, to help south")
        night.wait_for_log("forecasts")
        assert "at this share" not in night.log()


def paused_on_its_gain():
    with Case("south is paused for north") as night:
        night.job("north", 15, 26), night.job("south", 30, 58)
        assert night.watch().wait(60) == 0
        assert "pausing south" in night.log() and "warning: south" not in night.log()
        for finish in night.finishes("south") + [night.time_of("south finished")]:
            expect_about(finish, 46)


def not_lowered_on_its_gain():
    with Case("south isn't lowered") as night:
        night.job("north", 15, 26), night.job("south", 30, 90)
        assert night.watch("--pause 0s --floor 10").wait(60) == 1
        assert "lowered" not in night.log()
        expect_about(night.time_of("north finished"), 30)


def unlisted_program():
    for cpu, setsid, finish in [(CPU, False, 70), (OTHER_CPUS[0], False, 60), (CPU, True, 80)]:
        with Case(f"beside a program that isn't listed, south finishes at {finish}") as night:
            night.job("north", 10, cpus=[cpu]), night.job("south", 30), night.stranger(setsid)
            night.watch()
            night.expect_first("south", finish)


def sessions():
    with Case("time stays in its session") as night:
        night.job("north", 5), night.job("east", 40), night.job("south", 30, setsid=True)
        night.watch()
        for name, finish in [("north", 20), ("south", 60), ("east", 75)]:
            night.expect_first(name, finish)


def no_end_in_sight():
    with Case("north has no progress file") as night:
        night.job("north", 10, 40), night.job("south", 30, 50)
        night.jobs[0]["progress"] = "missing"
        night.watch()
        night.expect_first("south", 60)
        night.wait_for_log("warning: south is forecast to be")
    with Case("north stops reporting") as night:
        night.job("north", 50, 40, reported=1000), night.job("south", 30, 50)
        night.jobs[0]["records"] = 2000
        night.watch()
        night.wait_for_log("warning: south is forecast to be")
        assert 10 < night.time_of("warning: south") <= 25


def top_speed():
    with Case("south can't use two processors") as night:
        for name, seconds in [("north", 10), ("east", 10), ("south", 30)]:
            night.job(name, seconds, cpus=[CPU, OTHER_CPUS[0]])
        assert night.watch().wait(60) == 0 and min(night.finishes("south")) >= 29


def waiting_for_feed():
    with Case("south waits for a feed") as night:
        night.job("north", 10), night.job("south", 0.5, period=0.3)
        assert night.watch().wait(60) == 0
        assert night.rows("south") and all(row[9] == row[10] for row in night.rows("south"))


def many_jobs():
    with Case("300 jobs don't hold the controller up") as night:
        cpus = ALL_CPUS[1:]
        pids = []
        for n in range(300):
            command = light_job(f"job{n}", 300 + 20 * n, loops=300)
            due_in = 20 if n % 30 == 0 else 10**6
            pids.append(night.add(f"job{n}", command, 300 + 20 * n, due_in, cpus[n % len(cpus):]))
        release(pids)
        controller = night.watch("--report 5s")
        wait_until("there are six tables", lambda: night.log().count("forecasts") == 6, seconds=45)
        controller.terminate()
        controller.wait(10)
        assert "pausing" in night.log() and "held up" not in night.log()
        assert any(row[9] != row[10] for row in night.rows("job299"))


run_cases(
    no_help_needed, paused_on_its_gain, not_lowered_on_its_gain, unlisted_program, sessions,
    no_end_in_sight, top_speed, waiting_for_feed, many_jobs)
