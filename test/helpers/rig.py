"""Real jobs and a real controller, for the scripts. By default the jobs share one processor."""
import contextlib
import datetime
import json
import os
import re
import signal
import subprocess
import sys
import time

from helpers.work import RECORD

# A script starts its jobs as README.md advises: together, in the process group of a new session.
if os.getsid(0) != os.getpid():
    os.execvp("setsid", ["setsid", "--wait", sys.executable, *sys.argv])

# The gate runs the scripts side by side, so this spreads them over the processors. The rest have
# the last one.
LANES = {
    "ahead.py": 0, "locks.py": 0, "refusals.py": 0, "watchers.py": 0,
    "launchers.py": 1,
    "bystanders.py": -2, "logs.py": -2,
}
ALL_CPUS = sorted(os.sched_getaffinity(0))
CPU = ALL_CPUS[LANES.get(os.path.basename(sys.argv[0]), -1) % len(ALL_CPUS)]
OTHER_CPUS = [cpu for cpu in ALL_CPUS if cpu != CPU]

# A job with 100 seconds of work is then either far behind or far ahead.
SOON, NEXT_WEEK = 60, 7 * 86400

# These are the options for a night with real deadlines.
BY_THE_SECOND = "--interval 1s --margin 2s"

HERE = os.path.dirname(os.path.abspath(__file__))


def helper(script, *words):
    return [sys.executable, os.path.join(HERE, script), *map(str, words)]


def records_in(seconds):
    return round(seconds / RECORD)


def work(name, records, **options):
    """The command for a plain busy job. work.py has the options."""
    return helper("work.py", name, records, *[f"{key}={value}" for key, value in options.items()])


def nice_steps(name, records, added=10):
    """A script that runs a new worker under nice for each 40 records."""
    step = f'nice -n {added} "$0" "$1" {name} $((done + 40)) first=$done'
    script = f"for done in $(seq 0 40 {records - 1}); do {step}; done"
    return ["sh", "-c", script, *helper("work.py")]


def spawner(name, records, at_once=1, threads=0):
    return helper("spawner.py", name, records, at_once, threads)


def locker(name, records, kind, hold):
    return helper("locker.py", name, records, "locked", kind, hold)


def light_job(name, records, loops):
    """A busy job in shell, for nights with too many jobs to start Python for each.

    It waits for `release`, or the first ones would starve those that are still starting.
    """
    script = (
        'printf 0 > "$0"; kill -STOP $$; n=0; while [ $n -lt $1 ]; do n=$((n + 1)); i=0; '
        'while [ $i -lt $2 ]; do i=$((i + 1)); done; printf $n 1<> "$0"; done')
    return ["sh", "-c", script, name, str(records), str(loops)]


def release(light_jobs):
    wait_until("all are ready", lambda: all(map(is_stopped, light_jobs)))
    for pid in light_jobs:
        os.kill(pid, signal.SIGCONT)


def stat(pid, thread=None):
    with open(f"/proc/{pid}/task/{thread or pid}/stat") as file:
        return file.read().rpartition(")")[2].split()


def is_stopped(pid):
    return stat(pid)[0] == "T"


def is_running(pid):
    with contextlib.suppress(OSError):
        return stat(pid)[0] != "Z"
    return False


def niceness(pid):
    return {int(stat(pid, thread)[16]) for thread in os.listdir(f"/proc/{pid}/task")}


def children_niceness(parent):
    found = set()
    for pid in pids():
        with contextlib.suppress(OSError):
            fields = stat(pid)
            if int(fields[1]) == parent:
                found.add(int(fields[16]))
    return found


def pids():
    return [int(name) for name in os.listdir("/proc") if name.isdigit()]


def kill_session(session):
    """Kills the rest of a session that this script began. Returns whether it was already empty."""
    is_empty = True
    for pid in pids():
        with contextlib.suppress(OSError):
            if pid != os.getpid() and os.getsid(pid) == session:
                is_empty = is_empty and not is_running(pid)
                os.kill(pid, signal.SIGKILL)
    return is_empty


def wakers_of(pid):
    """Returns the pids of the wakers that would resume this one."""
    found = []
    for other in pids():
        with contextlib.suppress(OSError), open(f"/proc/{other}/cmdline", "rb") as file:
            words = file.read()
            if b"\0wake\0" in words and b"\0%d:" % pid in words:
                found.append(other)
    return found


def wait_until(what, condition, seconds=30):
    deadline = time.monotonic() + seconds
    while not condition():
        assert time.monotonic() < deadline, f"timed out waiting until {what}"
        time.sleep(0.01)


def holds_for(seconds, what, condition):
    deadline = time.monotonic() + seconds
    while time.monotonic() < deadline:
        assert condition(), f"expected that {what}"
        time.sleep(0.01)


def run_cases(*cases):
    """Runs those that the command line names, or else all of them."""
    by_name = {case.__name__: case for case in cases}
    for name in sys.argv[1:] or by_name:
        assert name in by_name, f"the cases are {', '.join(by_name)}"
        by_name[name]()


class Night:
    """Kills all that it started when its block ends, and prints the log if that failed."""

    def __init__(self, title):
        print(title, flush=True)
        self.jobs, self.children, self.sessions = [], [], {os.getpid()}

    def __enter__(self):
        return self

    def __exit__(self, failure, *_):
        wait_until("all have ended", lambda: all([kill_session(each) for each in self.sessions]))
        for child in self.children:
            child.wait()
        if failure and os.path.exists("log"):
            print(self.log())
        for job in self.jobs:
            if os.path.exists(job["progress"]):
                os.remove(job["progress"])

    def add(self, name, command, records, due_in, cpus=(CPU,)):
        child = subprocess.Popen(command, preexec_fn=lambda: os.sched_setaffinity(0, cpus))
        self.children.append(child)
        return self.add_running(name, child.pid, records, due_in)

    def add_running(self, name, pid, records, due_in):
        due = datetime.datetime.now().astimezone() + datetime.timedelta(seconds=due_in)
        self.jobs.append(
            {"name": name, "pid": pid, "due": due.isoformat(), "records": records,
             "progress": name})
        return pid

    def busy(self, name, due_in, seconds=100, cpus=(CPU,), under=(), **options):
        """Starts a plain busy job with that much work. It may run `under` another command."""
        records = records_in(seconds)
        return self.add(name, [*under, *work(name, records, **options)], records, due_in, cpus)

    def crew(self, name, due_in, habit, workers, records, cost, kind="processes", cpus=(CPU,)):
        command = helper("crew.py", name, habit, kind, workers, records, cost)
        return self.add(name, command, records, due_in, cpus)

    def control(self, options="", prepare=None, stdout=None, stderr=None):
        wait_until("all report", lambda: all(os.path.exists(job["name"]) for job in self.jobs))
        with open("jobs.json", "w") as file:
            json.dump(self.jobs, file)
        command = [os.environ["PROGRAM"], "run", "jobs.json", "--interval", "400ms", "--margin", "1s"]
        with open("log", "w") as log:
            controller = subprocess.Popen(
                command + options.split(), stdout=stdout or log, stderr=stderr or log,
                process_group=0, preexec_fn=prepare)
        self.children.append(controller)
        return controller

    def log(self):
        with open("log") as file:
            return file.read()

    def rows(self, name):
        """Returns the cells of that job's row in each table so far."""
        rows = [re.split("  +", line.strip()) for line in self.log().splitlines()]
        return [row for row in rows if row[0] == name]

    def wait_for_log(self, text):
        wait_until(f"the log has {text!r}", lambda: text in self.log())
