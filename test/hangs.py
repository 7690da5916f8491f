"""Ways for a process to outlive its run, for the scripts in this folder."""
import contextlib
import ctypes
import os
import signal
from pathlib import Path

from harness import ask, poke_and_view, skip, wait_for

PTRACE_DETACH, PTRACE_SEIZE, PTRACE_O_TRACEEXIT = 17, 0x4206, 0x40
libc = ctypes.CDLL(None)
ptrace = libc.ptrace
ptrace.argtypes = [ctypes.c_long] * 4

# Each of these hangs, and adds the ID of what's hung to the file `pids`.
HANGS = {
    "a child with the run's descriptors": """
import subprocess
subprocess.run("echo $$ >> pids; exec sleep 60", shell=True, close_fds=False)
""",
    # Like sudo, Python's subprocess passes on no descriptors but the standard three.
    "a child without them": """
import os, subprocess
os.closerange(3, 100)
subprocess.run("echo $$ >> pids; exec sleep 60", shell=True)
""",
    "one thread of a process without them": """
import os, threading, time
os.closerange(3, 100)
thread = threading.Thread(target=time.sleep, args=[60])
thread.start()
print(thread.native_id, file=open("pids", "a"), flush=True)
""",
}

COMMAND = "echo $PPID > watcher; python3 hang.py & until rm exit 2> /dev/null; do sleep 0.1; done"


def started():
    return [int(pid) for pid in Path("pids").read_text().split()]


def check_held_back(directory=""):
    """Checks that the daemon tries to run the command again, and finds its first run alive."""
    poke_and_view(directory)
    wait_for(lambda: len(started()) > 1 or "an earlier run is still alive" in ask("status"))
    assert len(started()) == 1, "the command is running twice"


@contextlib.contextmanager
def unkillable(pid):
    """Holds a killed process just before it exits, as a dead disk would."""
    if ptrace(PTRACE_SEIZE, pid, 0, PTRACE_O_TRACEEXIT) != 0:
        skip("ptrace isn't allowed here")
    try:
        yield
    finally:
        os.kill(pid, signal.SIGKILL)
        os.waitpid(pid, 0)
        ptrace(PTRACE_DETACH, pid, 0, 0)
