#!/usr/bin/env python3
"""Checks that $PROGRAM doesn't start a command while a process of its last run is alive."""
import contextlib
import ctypes
import os
import signal
import sys
from pathlib import Path

from harness import ask, daemon, wait_for

PTRACE_DETACH, PTRACE_SEIZE, PTRACE_O_TRACEEXIT = 17, 0x4206, 0x40
ptrace = ctypes.CDLL(None).ptrace
ptrace.argtypes = [ctypes.c_long] * 4

# Like sudo, Python's subprocess passes on no descriptors but the standard three.
Path("hang.py").write_text("""
import subprocess
subprocess.run("echo $$ >> pids; exec sleep 60", shell=True)
""")


def started():
    return [int(pid) for pid in Path("pids").read_text().split()]


@contextlib.contextmanager
def unkillable(pid):
    """Holds a killed process just before it exits, as a dead disk would."""
    if ptrace(PTRACE_SEIZE, pid, 0, PTRACE_O_TRACEEXIT) != 0:
        Path(os.environ["SKIP_FILE"]).write_text("ptrace isn't allowed here")
        sys.exit()
    try:
        yield
    finally:
        os.kill(pid, signal.SIGKILL)
        os.waitpid(pid, 0)
        ptrace(PTRACE_DETACH, pid, 0, 0)


def expect_no_second_run():
    ask("line 80")
    ask("poke i0")
    wait_for(lambda: len(started()) > 1 or "an earlier run is still alive" in ask("status"))
    assert len(started()) == 1, "the command is running twice"


with daemon([{"command": "python3 hang.py", "timeout": "5s"}]):
    ask("line 80")
    wait_for(started)
    with unkillable(started()[0]):
        expect_no_second_run()
    wait_for(lambda: len(started()) == 2)
