#!/usr/bin/env python3
"""Checks that $PROGRAM doesn't start a command while a process of its last run is alive."""
import contextlib
import ctypes
import os
import signal
from pathlib import Path

from hangs import COMMAND, HANGS, check_held_back, libc, started, unkillable
from harness import ask, daemon, enter_new_folder, wait_for

PR_SET_CHILD_SUBREAPER = 36


def check(hang, ending):
    enter_new_folder()
    Path("hang.py").write_text(hang)
    items = [{"command": COMMAND, "timeout": "5s" if ending == "timeout" else "1m"}]
    with contextlib.ExitStack() as daemons:
        first = daemons.enter_context(daemon(items))
        ask("line 80")
        wait_for(started)
        with unkillable(started()[0]):
            if ending == "exit":
                Path("exit").touch()
            elif ending == "restart":
                first.terminate()
            elif ending == "crash":
                first.send_signal(signal.SIGSTOP)
                os.kill(int(Path("watcher").read_text()), signal.SIGKILL)
                first.kill()

            if ending in ("restart", "crash"):
                first.wait()
                daemons.enter_context(daemon(items))

            check_held_back()

        wait_for(lambda: len(started()) == 2)


# As in a container with no init, nothing reaps a survivor. Its zombie mustn't hold the item back.
libc.prctl(PR_SET_CHILD_SUBREAPER, ctypes.c_long(1))
for survivor, hang in HANGS.items():
    for ending in ("timeout", "exit", "restart", "crash"):
        print(f"{survivor} survives: {ending}", flush=True)
        check(hang, ending)
