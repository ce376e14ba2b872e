#!/usr/bin/env python3
"""Compares real files' times with the start of real processes."""
import os
import sys
import time

sys.dont_write_bytecode = True
from helpers.rig import Night

for age, exit_code in [(20 * 3600, 1), (2.5, 1), (1.5, 0)]:
    with Night(f"a job writes nothing, and its full count is from {age} s before it") as night:
        with open("north", "w") as file:
            print(3000, file=file)
        before = time.time()
        night.add("north", ["sleep", "3"], 3000, 3600)

        # The job started at some time in between, so this takes the end that leaves no doubt.
        written = (before if exit_code else time.time()) - age
        os.utime("north", (written, written))
        assert night.control().wait(30) == exit_code
        when = time.strftime("%F %T", time.localtime(written))
        assert (f"is an old one, written at {when}" in night.log()) == (exit_code == 1)
