"""Parents that watch for stopped children. A job's command goes after either one."""
import sys

# Its next step writes the command's exit code and south's count to the file `steps`.
SCRIPT = ["bash", "-c", 'set -m; "$@"; echo $? $(cat south) > steps', "bash"]

# This is how su and runuser treat their child.
WRAPPER = [sys.executable, "-c", """
import os, signal, sys
child = os.fork()
if not child:
    os.execvp(sys.argv[1], sys.argv[1:])
while os.WIFSTOPPED(os.waitpid(child, os.WUNTRACED)[1]):
    os.kill(os.getpid(), signal.SIGSTOP)
    os.kill(child, signal.SIGCONT)
"""]
