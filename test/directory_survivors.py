#!/usr/bin/env python3
"""Checks that a survivor holds back $PROGRAM's runs in its directory, even a forgotten one."""
import contextlib
import itertools
import os
from pathlib import Path
from urllib.parse import quote

from hangs import COMMAND, HANGS, check_held_back, started, unkillable
from harness import ask, daemon, enter_new_folder, make_directory, wait_for

command = f"cat branch || {{ {COMMAND}; }}"
git = {"name": "git", "command": command, "timeout": "1m", "per_directory": True}
serials = itertools.count()


def visit_others(count):
    for number in itertools.islice(serials, count):
        request = f"line 80 {quote(make_directory(str(number), str(number)))}"
        wait_for(lambda: ask(request) == f"ok {number}\n", every=0.005)


def check(hang):
    # The command only hangs here, where there's no branch.
    enter_new_folder()
    here = os.getcwd()
    Path("hang.py").write_text(hang)

    def is_forgotten():
        visit_others(32)
        return ask("status").count("fresh") == 32

    with contextlib.ExitStack() as daemons:
        first = daemons.enter_context(daemon([git]))
        ask(f"line 80 {quote(here)}")
        wait_for(started)
        with unkillable(started()[0]):
            Path("exit").touch()
            check_held_back(here)

            # It can't be forgotten during a try at its lock, so this may take a few rounds.
            wait_for(is_forgotten)
            check_held_back(here)

            first.terminate()
            first.wait()
            daemons.enter_context(daemon([git]))
            visit_others(33)
            check_held_back(here)

        wait_for(lambda: len(started()) == 2)


for survivor in ("a child with the run's descriptors", "a child without them"):
    print(f"{survivor} survives", flush=True)
    check(HANGS[survivor])
