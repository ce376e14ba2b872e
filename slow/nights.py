#!/usr/bin/env python3
"""Whole nights with real deadlines, which need a machine that's otherwise quiet.

Run it in an empty folder, with the built program's path in PROGRAM.
"""
import os
import sys

sys.dont_write_bytecode = True
sys.path.insert(0, os.path.join(os.path.dirname(os.path.abspath(__file__)), "..", "test"))
from helpers.rig import Night, is_stopped, light_job, niceness, release, wait_until

for options, exit_code in [("--pause 0s", 1), ("", 0), ("--pause 0s --floor 19", 0)]:
    with Night(f"north is {'late' if exit_code else 'on time'} with options '{options}'") as night:
        night.busy("north", 22, seconds=10)
        night.busy("south", 120, seconds=8)
        night.busy("east", 90, seconds=8)
        assert night.control(options).wait(60) == exit_code
        assert "south finished with" in night.log() and "east finished with" in night.log()

with Night("300 jobs on one processor, and one with 3,000 threads") as night:
    threads = (
        "import threading, time\n"
        "for _ in range(3000): threading.Thread(target=time.sleep, args=(120,)).start()\n"
        "open('threads', 'w').write('1')")
    night.add("threads", [sys.executable, "-c", threads], 10, 86400)
    # The first ten are due too soon for pauses to be enough, even on a fast processor.
    pids = [
        night.add(f"job{n}", light_job(f"job{n}", 20000, 1000), 20000, 200 if n < 10 else 10**6)
        for n in range(300)]
    wait_until("the threads are ready", lambda: os.path.exists("threads"))
    release(pids)
    controller = night.control("--interval 5s --floor 3")
    wait_until("the others are lowered", lambda: niceness(pids[-1]) == {3}, seconds=90)
    controller.terminate()
    controller.wait(10)
    assert not any(map(is_stopped, pids)) and all(niceness(pid) == {0} for pid in pids[:10])
    assert "held up" not in night.log()
