#!/usr/bin/env python3
"""Runs commands in $PROGRAM that leave processes behind. It runs in an empty folder."""
import itertools
import os
import subprocess
import time
from pathlib import Path

from harness import NO_GRACE, ask, daemon, run_again

RAID = """exec > >(tee -a raid.log)
read -r state < raid.state
[[ $state == ok ]] || echo "RAID $state"
"""

# Ways for a command to exit while another process has yet to run PRINT for it.
WAYS = [
    "(PRINT) &",
    "( (PRINT) & )",
    "(PRINT) | cat | cat &",
    "setsid sh -c 'PRINT' &",
    "sleep 60 & (PRINT) &",
    "exec 3>&1 > /dev/null 2>&1; (PRINT) >&3 &",
    "bash -c 'exec > >(cat; PRINT)'",
]


def is_gone(pid):
    try:
        return "State:\tZ" in Path(f"/proc/{pid}/status").read_text()
    except FileNotFoundError:
        return True


def a_script_that_keeps_a_log_gives_its_warning():
    Path("raid.sh").write_text(RAID)
    Path("raid.state").write_text("degraded\n")
    with daemon([{"command": "bash raid.sh", **NO_GRACE}]):
        for count in range(1, 101):
            assert (line := run_again()) == "RAID degraded", (count, line)
            assert Path("raid.log").read_text() == "RAID degraded\n" * count

        Path("raid.state").write_text("ok\n")
        assert run_again() == ""


def a_late_word_counts_unless_the_command_failed():
    late = "(sleep 0.1; echo late) &"
    with daemon([{"command": late}, {"command": f"{late} exit 1"}]):
        assert run_again() == "late | i1?"
        assert "i1: waiting, failed: it exited with 1\n" in ask("status")


def whatever_finishes_in_time_is_in_the_answer():
    # The half second counts from the command's exit, and not from its start.
    for before, delay in itertools.product([0, 0.6], [0, 0.1, 0.3]):
        late = f"sleep {delay}; echo late"
        start = f"printf 'early '; sleep {before}; "
        with daemon([{"command": start + way.replace("PRINT", late)} for way in WAYS]):
            answers = run_again(width=9999).split(" | ")
        assert answers == ["early late"] * len(WAYS), (before, delay, answers)


def so_is_a_process_that_the_command_didnt_start():
    # It's handed the command's output, as the master of a shared ssh connection is.
    os.mkfifo("asked")
    os.mkfifo("taken")
    helper = "read pid < asked; exec > /proc/$pid/fd/1; echo > taken; sleep 0.3; echo late"
    with daemon([{"command": "(echo $$ > asked); read _ < taken"}]):
        with subprocess.Popen(["timeout", "30", "sh", "-c", helper]):
            assert (line := run_again()) == "late", line


def nothing_else_is_waited_for():
    with daemon([{"command": "(sleep 1.5; echo late) & printf early"}]):
        assert run_again() == "early"

    def time_taken():
        start = time.monotonic()
        assert run_again() == "up"
        return time.monotonic() - start

    with daemon([{"command": "echo up", **NO_GRACE}]):
        assert min(time_taken() for _ in range(20)) < 0.1


def what_doesnt_finish_is_killed():
    with daemon([{"command": "sleep 60 & echo $! > pid; echo up"}]):
        start = time.monotonic()
        assert run_again() == "up"
        assert time.monotonic() - start < 2
        assert is_gone(int(Path("pid").read_text()))


def the_wait_counts_toward_the_timeout():
    for timeout, line, state in [("200ms", "bg?", "failed: it timed out"), ("2s", "up", "fresh")]:
        with daemon([{"name": "bg", "command": "sleep 60 & echo up", "timeout": timeout}]):
            assert run_again() == line
            assert ask("status") == f"ok bg: waiting, {state}\n"


def only_the_commands_own_exit_counts():
    up = {"name": "up", "command": "(exit 3) & echo up"}
    with daemon([up, {"name": "k", "command": "kill -9 $$"}]):
        assert run_again() == "up | k?"
        status = ask("status")
        assert status == "ok up: waiting, fresh\nk: waiting, failed: it was killed by signal 9\n"


a_script_that_keeps_a_log_gives_its_warning()
a_late_word_counts_unless_the_command_failed()
whatever_finishes_in_time_is_in_the_answer()
so_is_a_process_that_the_command_didnt_start()
nothing_else_is_waited_for()
what_doesnt_finish_is_killed()
the_wait_counts_toward_the_timeout()
only_the_commands_own_exit_counts()
