#!/usr/bin/env python3
"""Pauses real processes."""
import contextlib
import os
import signal
import subprocess
import sys
import time

sys.dont_write_bytecode = True
from helpers.rig import NEXT_WEEK, SOON, Night, holds_for, is_stopped, spawner, stat, wait_until
from helpers.rig import wakers_of


def suspend_in_pause(controller, pid):
    """Suspends the controller if it's sleeping through a pause of that process."""
    if not is_stopped(pid):
        return False
    time.sleep(0.05)
    controller.send_signal(signal.SIGSTOP)
    wait_until("the controller is suspended", lambda: is_stopped(controller.pid))
    if is_stopped(pid):
        return True
    controller.send_signal(signal.SIGCONT)
    return False


for ending in [signal.SIGTERM, signal.SIGKILL, signal.SIGSTOP]:
    with Night(f"a paused job runs again after the controller gets {ending.name}") as night:
        north, south = night.busy("north", SOON), night.busy("south", NEXT_WEEK)
        controller = night.control()
        night.wait_for_log("pausing south at times, to help north")
        night.wait_for_log("warning: the work of north can't fit")
        wait_until("south runs", lambda: not is_stopped(south))
        wait_until("south is paused", lambda: is_stopped(south))
        os.killpg(controller.pid, ending)
        wait_until("south runs again", lambda: not is_stopped(south), seconds=10)
        holds_for(0.5, "both run", lambda: not is_stopped(north) and not is_stopped(south))

with Night("a paused job runs again if a service manager ends its waker too") as night:
    night.busy("north", SOON)
    south = night.busy("south", NEXT_WEEK)
    controller = night.control()
    wait_until("south is paused", lambda: is_stopped(south))
    controller.kill()
    time.sleep(0.5)
    for waker in wakers_of(south):
        with contextlib.suppress(ProcessLookupError):
            os.kill(waker, signal.SIGTERM)
    wait_until("south runs again", lambda: not is_stopped(south), seconds=10)

for ending in [signal.SIGTERM, signal.SIGINT, signal.SIGHUP, signal.SIGQUIT]:
    with Night(f"a waker that gets {ending.name} resumes its job, however long the pause") as night:
        south = night.add("south", ["sleep", "100"], 1, NEXT_WEEK)
        os.kill(south, signal.SIGSTOP)
        wait_until("south is paused", lambda: is_stopped(south))
        waker = subprocess.Popen(
            [os.environ["PROGRAM"], "wake", "100s", f"{south}:{stat(south)[19]}"],
            process_group=0, preexec_fn=lambda: signal.signal(ending, signal.SIG_DFL))
        night.children.append(waker)
        holds_for(0.5, "south is still paused", lambda: is_stopped(south))
        waker.send_signal(ending)
        wait_until("south runs again", lambda: not is_stopped(south), seconds=10)
        assert waker.wait(10) == -ending

with Night("a job that's stopped while the controller is suspended stays stopped") as night:
    night.busy("north", SOON)
    south = night.busy("south", NEXT_WEEK)
    controller = night.control()
    night.wait_for_log("pausing south")
    wait_until("it's suspended in a pause", lambda: suspend_in_pause(controller, south))
    wait_until("the waker is done", lambda: not is_stopped(south) and not wakers_of(south))
    os.kill(south, signal.SIGSTOP)
    wait_until("south is stopped", lambda: is_stopped(south))
    controller.send_signal(signal.SIGCONT)
    holds_for(1.5, "south stays stopped", lambda: is_stopped(south))
    night.wait_for_log("someone else has stopped south")

with Night("a job that's waiting on something else slows nobody") as night:
    night.busy("north", SOON, period=0.1)
    south = night.busy("south", NEXT_WEEK)
    night.control()
    night.wait_for_log("late, and is waiting on something other than processors")
    holds_for(1.5, "south runs", lambda: not is_stopped(south))
    assert "pausing" not in night.log()

for kind in ["processes", "threads"]:
    with Night(f"a job whose {kind} are waiting for readings slows nobody") as night:
        night.crew("north", SOON, "fed", workers=8, records=4000, cost=0.004, kind=kind)
        south = night.busy("south", NEXT_WEEK)
        night.control()
        night.wait_for_log("north is forecast to be")
        holds_for(1.5, "south runs", lambda: not is_stopped(south))
        assert "something other than processors" in night.log() and "pausing" not in night.log()

with Night("a job whose workers take turns is helped") as night:
    night.crew("north", SOON, "turns", workers=4, records=2000, cost=0.05)
    night.busy("south", NEXT_WEEK)
    night.control()
    night.wait_for_log("pausing south at times, to help north")

with Night("a late job isn't paused, and a stopped one isn't resumed") as night:
    north, south = night.busy("north", SOON), night.busy("south", SOON + 20)
    east = night.busy("east", NEXT_WEEK)
    wait_until("east reports", lambda: os.path.exists("east"))
    os.kill(east, signal.SIGSTOP)
    night.control()
    night.wait_for_log("someone else has stopped east")
    night.wait_for_log("south is forecast to be")
    holds_for(1.5, "nothing changes", lambda: is_stopped(east) and not is_stopped(south))
    assert "pausing" not in night.log()

with Night("a script that starts a process for each record is helped") as night:
    record = "awk 'BEGIN { for (i = 0; i < 300000; i++) sum += i }'"
    script = f"for n in $(seq 5000); do {record}; echo $n > north; done"
    night.add("north", ["sh", "-c", script], 1_000_000, SOON)
    night.busy("south", NEXT_WEEK)
    night.control()
    night.wait_for_log("pausing south at times, to help north")

with Night("a program with idle threads that starts a process for each record is helped") as night:
    night.add("north", spawner("north", 2000, threads=64), 2000, SOON)
    night.busy("south", NEXT_WEEK)
    night.control()
    night.wait_for_log("pausing south at times, to help north")

with Night("the controller ends with its jobs") as night:
    night.busy("north", NEXT_WEEK, seconds=0.6)
    assert night.control().wait(60) == 0
    assert "north finished with" in night.log()

with Night("a job that rewrites its count without rest is still measured") as night:
    writer = (
        "import os\nfile = os.open('north', os.O_WRONLY | os.O_CREAT)\n"
        "for done in range(10**8): os.pwrite(file, b'%d' % done, 0)")
    night.add("north", [sys.executable, "-c", writer], 10**8, NEXT_WEEK)
    night.control("--report 0s")
    wait_until("there are five forecasts", lambda: night.log().count("to spare") >= 5)
    assert "no forecast" not in night.log()
