"""A real program for --alert, for the scripts."""
import os


def write_page(then="", name="page"):
    """It adds its argument to the file `paged`, which starts out empty."""
    open("paged", "w").close()
    with open(name, "w") as file:
        file.write(f'#!/bin/sh\n[ $# = 1 ] || exit 9\nprintf "%s\\n" "$1" >> paged\n{then}\n')
    os.chmod(name, 0o755)


def paged():
    with open("paged") as file:
        return file.read().splitlines()


def warnings(night):
    lines = [line for line in night.log().splitlines() if line[9:].startswith("warning: ")]
    return [line for line in lines if "the alert failed" not in line]


def add_ended(night, name):
    """Adds a job that ended with 3 of its 10 records done. No process has so high a pid."""
    with open(name, "w") as file:
        file.write("3\n")
    night.add_running(name, 5_000_000 + len(night.jobs), 10, 60)
