#!/usr/bin/env python3
"""Gives $PROGRAM folders that already have files in them. It runs in an empty folder."""
import contextlib
import hashlib
import os
import socket
import stat
import subprocess
from pathlib import Path
from urllib.parse import quote

from hangs import COMMAND, HANGS, check_held_back, started, unkillable
from harness import ask, daemon, enter_new_folder, make_directory, serve_command, wait_for

ITEMS = [
    {"name": "clock", "command": "echo 14:05"},
    {"name": "load", "command": "echo 0.52"},
    {"name": "git", "command": "cat branch", "per_directory": True},
]


def enter_with_run_folder():
    enter_new_folder()
    os.mkdir("run", 0o700)


def state(path):
    if not os.path.lexists(path):
        return None
    info = os.lstat(path)
    return info.st_ino, info.st_ctime_ns, stat.S_ISREG(info.st_mode) and Path(path).read_bytes()


def leave_dead_socket():
    with socket.socket(socket.AF_UNIX) as dead:
        dead.bind("run/socket")


def my_files_stay_as_they_are(items):
    enter_with_run_folder()
    os.mkdir("run/runs")
    mine = ["run/runs/results.csv", "run/runs/clock", "run/runs/git.bak", "elsewhere"]
    for path in mine:
        Path(path).write_text("data\n")
    Path("run/runs/.gitkeep").touch()
    os.symlink(os.path.abspath("elsewhere"), "run/runs/load")
    before = {path: state(path) for path in mine + ["run/runs/.gitkeep", "run/runs/load"]}

    with daemon(items):
        for number in range(40):
            request = f"line 80 {quote(make_directory(str(number), 'main'))}"
            wait_for(lambda: "main" in ask(request) or not items, every=0.005)
        assert {path: state(path) for path in before} == before
        wait_for(lambda: ask(request) == ("ok 14:05 | 0.52 | main\n" if items else "ok \n"))
    assert {path: state(path) for path in before} == before


def a_socket_that_another_program_left_stays():
    enter_with_run_folder()
    leave_dead_socket()
    before = state("run/socket")
    for _ in range(2):  # The first try mustn't make the folder look like its own.
        result = subprocess.run(serve_command(ITEMS), capture_output=True, timeout=10)
        assert result.returncode == 1 and b"run/socket" in result.stderr, result
    assert state("run/socket") == before and os.listdir("run") == ["socket"]


def a_plain_file_named_socket_stays_even_in_a_used_folder():
    enter_with_run_folder()
    with daemon(ITEMS):
        pass
    Path("run/socket").unlink(missing_ok=True)
    Path("run/socket").write_text("data")
    result = subprocess.run(serve_command(ITEMS), capture_output=True, timeout=10)
    assert result.returncode == 1 and b"socket" in result.stderr, result
    assert Path("run/socket").read_text() == "data"


def a_folder_that_an_earlier_version_has_used_works():
    enter_with_run_folder()
    directory = make_directory("a", "main")
    os.mkdir("run/runs", 0o700)
    git = f"git.{hashlib.sha256(os.fsencode(directory)).hexdigest()}"
    for name in ("lock", "runs/clock", "runs/load", f"runs/{git}"):
        Path("run", name).touch()
    leave_dead_socket()

    with daemon(ITEMS):
        wait_for(lambda: ask(f"line 80 {quote(directory)}") == "ok 14:05 | 0.52 | main\n")


def an_earlier_versions_run_isnt_started_twice(survivor):
    enter_with_run_folder()
    os.rename("run", "real")
    os.symlink("real", "run")  # The folder may be a link.
    Path("hang.py").write_text(HANGS[survivor])
    items = [{"command": COMMAND, "timeout": "1m"}]
    with contextlib.ExitStack() as daemons:
        first = daemons.enter_context(daemon(items))
        ask("line 80")
        wait_for(started)
        with unkillable(started()[0]):
            first.terminate()
            first.wait()
            os.rename("run/.statusline-runs", "run/runs")  # That's where it kept the same files.
            before = state("run/runs/i0")

            daemons.enter_context(daemon(items))
            check_held_back()

        wait_for(lambda: len(started()) == 2)
    assert state("run/runs/i0") == before


a_folder_that_an_earlier_version_has_used_works()
my_files_stay_as_they_are(ITEMS)
my_files_stay_as_they_are([])
a_socket_that_another_program_left_stays()
a_plain_file_named_socket_stays_even_in_a_used_folder()
an_earlier_versions_run_isnt_started_twice("a child with the run's descriptors")
an_earlier_versions_run_isnt_started_twice("a child without them")
