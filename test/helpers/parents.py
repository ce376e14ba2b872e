"""Parents that watch for stopped children. Each function returns the command for one."""
import sys

# This is how su and runuser treat their child.
WRAPPER = """
import os, signal, sys
child = os.fork()
if not child:
    os.execvp(sys.argv[1], sys.argv[1:])
while os.WIFSTOPPED(os.waitpid(child, os.WUNTRACED)[1]):
    os.kill(os.getpid(), signal.SIGSTOP)
    os.kill(child, signal.SIGCONT)
"""


def script(command):
    """Its next step writes the command's exit code and south's count to the file `steps`."""
    return ["bash", "-c", 'set -m; "$@"; echo $? $(cat south) > steps', "bash", *command]


def wrapper(command):
    return [sys.executable, "-c", WRAPPER, *command]
