#!/usr/bin/env python3
"""Checks that $PROGRAM doesn't start a command while a process of its last run is alive."""
import contextlib
import ctypes
import os
import signal
import sys
import tempfile
from pathlib import Path

from harness import ask, daemon, wait_for

PTRACE_DETACH, PTRACE_SEIZE, PTRACE_O_TRACEEXIT = 17, 0x4206, 0x40
PR_SET_CHILD_SUBREAPER = 36
libc = ctypes.CDLL(None)
ptrace = libc.ptrace
ptrace.argtypes = [ctypes.c_long] * 4

# Each of these hangs, and adds the ID of what's hung to the file `pids`.
HANGS = {
    "a child with the run's descriptors": """
import subprocess
subprocess.run("echo $$ >> pids; exec sleep 60", shell=True, close_fds=False)
""",
    # Like sudo, Python's subprocess passes on no descriptors but the standard three.
    "a child without them": """
import os, subprocess
os.closerange(3, 100)
subprocess.run("echo $$ >> pids; exec sleep 60", shell=True)
""",
    "one thread of a process without them": """
import os, threading, time
os.closerange(3, 100)
thread = threading.Thread(target=time.sleep, args=[60])
thread.start()
print(thread.native_id, file=open("pids", "a"), flush=True)
""",
}

COMMAND = "echo $PPID > watcher; python3 hang.py & until rm exit 2> /dev/null; do sleep 0.1; done"


def started():
    return [int(pid) for pid in Path("pids").read_text().split()]


@contextlib.contextmanager
def unkillable(pid):
    """Holds a killed process just before it exits, as a dead disk would."""
    if ptrace(PTRACE_SEIZE, pid, 0, PTRACE_O_TRACEEXIT) != 0:
        Path(os.environ["SKIP_FILE"]).write_text("ptrace isn't allowed here")
        sys.exit()
    try:
        yield
    finally:
        os.kill(pid, signal.SIGKILL)
        os.waitpid(pid, 0)
        ptrace(PTRACE_DETACH, pid, 0, 0)


def check(hang, ending):
    os.chdir(tempfile.mkdtemp(dir=top))
    Path("hang.py").write_text(hang)
    items = [{"command": COMMAND, "timeout": "5s" if ending == "timeout" else "1m"}]
    with contextlib.ExitStack() as daemons:
        first = daemons.enter_context(daemon(items))
        ask("line 80")
        wait_for(started)
        with unkillable(started()[0]):
            if ending == "exit":
                Path("exit").touch()
            elif ending == "restart":
                first.terminate()
            elif ending == "crash":
                first.send_signal(signal.SIGSTOP)
                os.kill(int(Path("watcher").read_text()), signal.SIGKILL)
                first.kill()

            if ending in ("restart", "crash"):
                first.wait()
                daemons.enter_context(daemon(items))

            ask("line 80")
            ask("poke i0")
            wait_for(lambda: len(started()) > 1 or "an earlier run is still alive" in ask("status"))
            assert len(started()) == 1, "the command is running twice"

        wait_for(lambda: len(started()) == 2)


# As in a container with no init, nothing reaps a survivor. Its zombie mustn't hold the item back.
libc.prctl(PR_SET_CHILD_SUBREAPER, ctypes.c_long(1))
top = os.getcwd()
for survivor, hang in HANGS.items():
    for ending in ("timeout", "exit", "restart", "crash"):
        print(f"{survivor} survives: {ending}", flush=True)
        check(hang, ending)
