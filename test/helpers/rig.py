"""Real jobs and a real controller, for the scripts. By default the jobs share one processor."""
import contextlib
import datetime
import json
import os
import signal
import subprocess
import sys
import time

# A script starts its jobs as README.md advises: together, in the process group of a new session.
if os.getsid(0) != os.getpid():
    os.execvp("setsid", ["setsid", "--wait", sys.executable, *sys.argv])

# The gate runs the scripts side by side, so this spreads them over the processors. The rest have the
# last one.
LANES = {
    "ahead.py": 0, "locks.py": 0, "refusals.py": 0, "watchers.py": 0,
    "launchers.py": 1,
    "bystanders.py": -2, "logs.py": -2,
}
ALL_CPUS = sorted(os.sched_getaffinity(0))
CPU = ALL_CPUS[LANES.get(os.path.basename(sys.argv[0]), -1) % len(ALL_CPUS)]
OTHER_CPUS = [cpu for cpu in ALL_CPUS if cpu != CPU]

# A job with 100 seconds of work is far behind if it's due at the first, and far ahead at the second.
SOON, NEXT_WEEK = 60, 7 * 86400

# These are the options for a night with real deadlines.
BY_THE_SECOND = "--interval 1s --margin 2s"

HERE = os.path.dirname(os.path.abspath(__file__))
CREW = os.path.join(HERE, "crew.py")

# Each record takes 2 ms of processor time. A job ends by itself after two minutes at most.
WORKER = """
import os, signal, sys, threading, time
path, records, sleep = sys.argv[1], int(sys.argv[2]), float(sys.argv[3])
signal.alarm(120)
def work():
    file = os.open(path, os.O_WRONLY | os.O_CREAT)
    for done in range(records + 1):
        os.pwrite(file, b"%d\\n" % done, 0)
        until = time.thread_time() + 0.002
        while time.thread_time() < until:
            pass
        if sleep:
            time.sleep(sleep)
threading.Thread(target=work).start()
"""


def work(name, records):
    return [sys.executable, os.path.join(HERE, "work.py"), name, "0", str(records)]


def nice_steps(name, records, added=10):
    """A script that runs a new worker under nice for each 40 records."""
    step = f'nice -n {added} "$0" "$1" {name} $done $((done + 40))'
    script = f"for done in $(seq 0 40 {records - 1}); do {step}; done"
    return ["sh", "-c", script, *work(name, records)[:2]]


def spawner(name, records, at_once=1, threads=0):
    words = [name, records, at_once, threads]
    return [sys.executable, os.path.join(HERE, "spawner.py"), *map(str, words)]


def locker(name, records, kind, hold):
    words = [name, records, "locked", kind, hold]
    return [sys.executable, os.path.join(HERE, "locker.py"), *map(str, words)]


def stat(pid, thread=None):
    with open(f"/proc/{pid}/task/{thread or pid}/stat") as file:
        return file.read().rpartition(")")[2].split()


def is_stopped(pid):
    return stat(pid)[0] == "T"


def is_running(pid):
    with contextlib.suppress(OSError):
        return stat(pid)[0] != "Z"
    return False


def niceness(pid):
    return {int(stat(pid, thread)[16]) for thread in os.listdir(f"/proc/{pid}/task")}


def children_niceness(parent):
    found = set()
    for pid in pids():
        with contextlib.suppress(OSError):
            fields = stat(pid)
            if int(fields[1]) == parent:
                found.add(int(fields[16]))
    return found


def pids():
    return [int(name) for name in os.listdir("/proc") if name.isdigit()]


def kill_session(session):
    """Kills the rest of a session that this script began. Returns whether it was already empty."""
    is_empty = True
    for pid in pids():
        with contextlib.suppress(OSError):
            if pid != os.getpid() and os.getsid(pid) == session:
                is_empty = is_empty and not is_running(pid)
                os.kill(pid, signal.SIGKILL)
    return is_empty


def wakers_of(pid):
    """Returns the pids of the wakers that would resume this one."""
    found = []
    for other in pids():
        with contextlib.suppress(OSError), open(f"/proc/{other}/cmdline", "rb") as file:
            words = file.read()
            if b"\0wake\0" in words and b"\0%d:" % pid in words:
                found.append(other)
    return found


def wait_until(what, condition, seconds=30):
    deadline = time.monotonic() + seconds
    while not condition():
        assert time.monotonic() < deadline, f"timed out waiting until {what}"
        time.sleep(0.01)


def holds_for(seconds, what, condition):
    deadline = time.monotonic() + seconds
    while time.monotonic() < deadline:
        assert condition(), f"expected that {what}"
        time.sleep(0.01)


class Night:
    """Kills all that it started when its block ends, and prints the log if that failed."""

    def __init__(self, title):
        print(title, flush=True)
        self.jobs, self.children, self.sessions = [], [], {os.getpid()}

    def __enter__(self):
        return self

    def __exit__(self, failure, *_):
        wait_until("all have ended", lambda: all([kill_session(each) for each in self.sessions]))
        for child in self.children:
            child.wait()
        if failure and os.path.exists("log"):
            print(self.log())
        for job in self.jobs:
            if os.path.exists(job["progress"]):
                os.remove(job["progress"])

    def add(self, name, command, records, due_in, cpus=(CPU,)):
        child = subprocess.Popen(command, preexec_fn=lambda: os.sched_setaffinity(0, cpus))
        self.children.append(child)
        return self.add_running(name, child.pid, records, due_in)

    def add_running(self, name, pid, records, due_in):
        due = datetime.datetime.now().astimezone() + datetime.timedelta(seconds=due_in)
        self.jobs.append(
            {"name": name, "pid": pid, "due": due.isoformat(), "records": records,
             "progress": name})
        return pid

    def worker(self, name, due_in, records=50_000, sleep=0, cpus=(CPU,), wrapper=()):
        command = [*wrapper, sys.executable, "-c", WORKER, name, str(records), str(sleep)]
        return self.add(name, command, records, due_in, cpus)

    def crew(self, name, due_in, habit, workers, records, cost, kind="processes", cpus=(CPU,)):
        words = [sys.executable, CREW, name, habit, kind, workers, records, cost]
        return self.add(name, list(map(str, words)), records, due_in, cpus=cpus)

    def control(self, options="", prepare=None, stdout=None, stderr=None):
        wait_until("all report", lambda: all(os.path.exists(job["name"]) for job in self.jobs))
        with open("jobs.json", "w") as file:
            json.dump(self.jobs, file)
        command = [os.environ["PROGRAM"], "run", "jobs.json", "--interval", "400ms", "--margin", "1s"]
        with open("log", "w") as log:
            controller = subprocess.Popen(
                command + options.split(), stdout=stdout or log, stderr=stderr or log,
                process_group=0, preexec_fn=prepare)
        self.children.append(controller)
        return controller

    def log(self):
        with open("log") as file:
            return file.read()

    def wait_for_log(self, text):
        wait_until(f"the log has {text!r}", lambda: text in self.log())
