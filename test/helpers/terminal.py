"""An interactive bash on a terminal of its own, from which a night's jobs can be started."""
import contextlib
import fcntl
import os
import shlex
import subprocess
import termios
import threading

from helpers.rig import CPU, wait_until, work


def job(name, records):
    """Returns the command for a plain busy job, which leaves its pid in a file."""
    with open(f"{name}.sh", "w") as file:
        print(f"echo $$ > {name}.new; mv {name}.new {name}.pid", file=file)
        print(f"exec taskset -c {CPU} {shlex.join(work(name, records))}", file=file)
    return f"sh {name}.sh"


class Terminal:
    def __init__(self, night):
        self.night, self.screen = night, ""
        self.keys, tty = os.openpty()
        self.shell = subprocess.Popen(
            ["bash", "--norc", "-i"], stdin=tty, stdout=tty, stderr=tty, start_new_session=True,
            env={**os.environ, "HISTFILE": ""},
            preexec_fn=lambda: fcntl.ioctl(0, termios.TIOCSCTTY, 0))
        os.close(tty)
        night.children.append(self.shell)
        night.sessions.add(self.shell.pid)
        threading.Thread(target=self.show, daemon=True).start()

    def show(self):
        with contextlib.suppress(OSError):
            while output := os.read(self.keys, 4096):
                self.screen += output.decode(errors="replace")

    def type(self, line):
        os.write(self.keys, f"{line}\n".encode())

    def started(self, name, records, due_in):
        """Lists a job that has been typed for, and returns its pid."""
        wait_until(f"{name} has started", lambda: os.path.exists(f"{name}.pid"))
        with open(f"{name}.pid") as file:
            pid = int(file.read())
        os.remove(f"{name}.pid")
        self.night.sessions.add(os.getsid(pid))
        return self.night.add_running(name, pid, records, due_in)

    def log_out(self):
        self.type("exit\nexit")  # If it has a stopped job, bash refuses the first.
        self.shell.wait(10)
