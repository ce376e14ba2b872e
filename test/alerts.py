#!/usr/bin/env python3
"""Runs real programs for --alert. The cases with real deadlines are in slow/alerts.py."""
import os
import resource
import signal
import sys

sys.dont_write_bytecode = True
from helpers.pages import add_ended, paged, warnings, write_page
from helpers.rig import Night, is_running, wait_until

with Night("a warning is one argument, which no shell reads, and the input is empty") as night:
    write_page('[ -z "$(cat)" ]')
    add_ended(night, "a $(touch x); b")
    assert night.control("--alert ./page").wait(30) == 1
    [line] = paged()
    assert line[8:] == " warning: a $(touch x); b isn't running, and has done only 3 of 10 records"
    assert warnings(night) == [line] and not os.path.exists("x")

os.mkdir("scripts")
for path in ["true", "scripts/page", "scripts/./../page", os.path.abspath("page")]:
    with Night(f"{path} is a path, and isn't looked up") as night:
        write_page(name=path)
        add_ended(night, "north")
        assert night.control(f"--alert {path}").wait(30) == 1 and len(paged()) == 1

for then, why in [("exit 3", "exited with code 3"), ("kill $$", "was killed by signal 15")]:
    with Night(f"a run that {why} has failed, and its output is discarded") as night:
        write_page(f"echo hello; echo hello >&2; {then}")
        add_ended(night, "north")
        assert night.control("--alert ./page").wait(30) == 2 and len(paged()) == 1
        assert night.log().count(f"warning: the alert failed: ./page {why}\n") == 1
        assert "hello" not in night.log()

with Night("a full disk loses no alert") as night, open("/dev/full", "w") as full:
    write_page()
    add_ended(night, "north")
    assert night.control("--alert ./page", stdout=full).wait(30) == 2 and len(paged()) == 1

write_page()
os.chmod("page", 0o644)
with open("bare", "w") as bare:
    bare.write('echo "$1" >> paged\n')
os.chmod("bare", 0o755)
for path in ["./missing", "./page", "./scripts", "./bare", "ls"]:
    with Night(f"{path} is refused") as night, open("out", "w") as out:
        add_ended(night, "north")
        assert night.control(f"--alert {path}", stdout=out).wait(30) == 2
        assert f"the alert {path} can't be executed" in night.log() and os.path.getsize("out") == 0


def sleeper():
    wait_until("the run has begun", lambda: len(paged()) == 2)
    return int(paged()[1])


with Night("a signal ends the controller, the run and what that started") as night:
    write_page("trap '' TERM; sleep 60 & echo $! >> paged; wait")
    add_ended(night, "north")
    controller = night.control("--alert ./page")
    pid = sleeper()
    controller.terminate()
    assert controller.wait(3) == -signal.SIGTERM and "the alert failed" in night.log()
    wait_until("the run's child has ended", lambda: not is_running(pid), seconds=3)

with Night("what a run leaves behind is left alone") as night:
    write_page("sleep 60 & echo $! >> paged")
    add_ended(night, "north")
    assert night.control("--alert ./page").wait(20) == 1 and is_running(sleeper())

with Night("more warnings at once than there are file descriptors all get out") as night:
    write_page("sleep 0.5")
    for n in range(150):
        add_ended(night, f"job{n}")
    controller = night.control(
        "--alert ./page", prepare=lambda: resource.setrlimit(resource.RLIMIT_NOFILE, (100, 100)))
    assert controller.wait(60) == 1
    assert len(paged()) == 150 and sorted(paged()) == sorted(warnings(night))
