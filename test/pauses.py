#!/usr/bin/env python3
"""Stops and continues $PROGRAM during a run, as Ctrl-Z does. It runs in an empty folder."""
import signal
import time
from pathlib import Path

from harness import ask, daemon, enter_new_folder, wait_for

# Each run prints its number, and ends when it's told to.
COMMAND = "echo >> runs; wc -l < runs; until rm exit 2> /dev/null; do sleep 0.05; done"


def end_run():
    Path("exit").touch()
    wait_for(lambda: not Path("exit").exists())


def check(pause, line, status):
    enter_new_folder()
    with daemon([{"name": "t", "command": COMMAND, "interval": "3s", "timeout": "1m"}]) as process:
        ask("line 80")
        wait_for(Path("runs").exists)
        time.sleep(1)
        process.send_signal(signal.SIGSTOP)
        try:
            time.sleep(1)
            end_run()
            time.sleep(pause - 1)
        finally:
            process.send_signal(signal.SIGCONT)

        time.sleep(1)
        assert (reply := ask("line 80")) == f"ok {line}\n", reply
        assert (reply := ask("status")) == f"ok t: running, {status}\n", reply
        end_run()
        wait_for(lambda: ask("line 80") == "ok 2\n")


check(10, "1?", "old")
check(2, "1", "fresh")
