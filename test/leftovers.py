#!/usr/bin/env python3
"""Runs commands in $PROGRAM that leave processes behind. It runs in an empty folder."""
import time
from pathlib import Path

from harness import ask, daemon, wait_for

RAID = """exec > >(tee -a raid.log)
read -r state < raid.state
[[ $state == ok ]] || echo "RAID $state"
"""


def run_all():
    """Returns the line, once every item has run again."""
    names = [line.partition(":")[0] for line in ask("status")[3:].splitlines()]
    ask(f"poke {' '.join(names)}")
    ask("line 80")
    wait_for(lambda: "running" not in (now := ask("status")) and "yet" not in now, every=0.005)
    return ask("line 9999")[3:-1]


def is_gone(pid):
    try:
        return "State:\tZ" in Path(f"/proc/{pid}/status").read_text()
    except FileNotFoundError:
        return True


def a_script_that_keeps_a_log_gives_its_warning():
    Path("raid.sh").write_text(RAID)
    Path("raid.state").write_text("degraded\n")
    with daemon([{"command": "bash raid.sh"}]):
        for count in range(1, 101):
            assert (line := run_all()) == "RAID degraded", (count, line)
            assert Path("raid.log").read_text() == "RAID degraded\n" * count

        Path("raid.state").write_text("ok\n")
        assert run_all() == ""


def a_late_word_counts_unless_the_command_failed():
    late = "(sleep 0.1; echo late) &"
    with daemon([{"command": late}, {"command": f"{late} exit 1"}]):
        assert run_all() == "late | i1?"
        assert "i1: waiting, failed: it exited with 1\n" in ask("status")


def what_doesnt_finish_is_killed():
    with daemon([{"command": "sleep 60 & echo $! > pid; echo up"}]):
        start = time.monotonic()
        assert run_all() == "up"
        assert time.monotonic() - start < 2
        assert is_gone(int(Path("pid").read_text()))


a_script_that_keeps_a_log_gives_its_warning()
a_late_word_counts_unless_the_command_failed()
what_doesnt_finish_is_killed()
