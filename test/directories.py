#!/usr/bin/env python3
"""Runs $PROGRAM's per-directory items in real directories. It runs in an empty folder."""
import os
import re
import subprocess
from pathlib import Path
from urllib.parse import quote

from harness import ODD_NAMES, TOP, ask, daemon, make_directory, wait_for

git = {"name": "git", "command": "cat branch", "per_directory": True}
Path("branch").write_text("the daemon's own")


def client(*arguments, warning="", **options):
    command = [os.environ["PROGRAM"], "--folder", f"{TOP}/run", *arguments]
    result = subprocess.run(command, capture_output=True, text=True, **options)
    assert result.returncode == 0 and re.fullmatch(warning, result.stderr), result
    return result.stdout.removesuffix("\n")


def a_line_is_for_the_clients_directory_but_a_poke_is_for_all():
    a, b = make_directory("a", "main"), make_directory("b (deleted)", "fix-login")
    with daemon([git]):
        wait_for(lambda: client("line", "80", cwd=a) == "main")
        assert client("line", "80", "--in", f"{TOP}//a/./", cwd=b) == "main"
        wait_for(lambda: client("line", "80", cwd=b) == "fix-login")

        Path(b, "branch").write_text("two")
        client("poke", "git", cwd=a)
        wait_for(lambda: client("line", "80", "--in", b) == "two")


def links_are_followed_as_the_system_does_but_join_nothing():
    make_directory("real", "outer")
    os.symlink(make_directory("real/inner", "inner"), "link")
    with daemon([git]):
        for path, branch in [("real/inner", "inner"), ("link", "inner"), ("link/..", "outer")]:
            assert ask(f"line 80 {quote(TOP)}/{path}") == "ok \n"
            wait_for(lambda: ask(f"line 80 {quote(TOP)}/{path}") == f"ok {branch}\n")


def nothing_runs_without_a_directory_that_can_be_entered():
    deleted = make_directory("b", "")

    def delete():
        os.remove("branch")
        os.rmdir(deleted)

    with daemon([{**git, "command": f"touch '{TOP}/ran'; cat branch"}]):
        assert client("line", "80", cwd=deleted, preexec_fn=delete) == ""
        assert client("line", "80", "--in", "") == ""
        assert client("status") == "git: not viewed, no answer yet"
        for path in ("gone", "branch"):
            wait_for(lambda: client("line", "80", "--in", f"{TOP}/{path}") == "git?")
        assert not Path("ran").exists()


def any_name_works_and_none_is_run():
    with daemon([git]):
        for number, name in enumerate(ODD_NAMES):
            path = make_directory(name, f"odd {number}")
            wait_for(lambda: client("line", "80", "--in", path) == f"odd {number}")
            assert client("line", "80", cwd=path) == f"odd {number}"

        assert ask(f"line 80 git {quote(TOP)}/my%20100%25") == "ok odd 0\n"
        for spelling in ("my%20100%25", "%FF", "n%0Atouch%09x"):
            assert f"/{spelling}: waiting, fresh\n" in ask("status")
    assert not list(Path().rglob("x"))


def the_longest_path_works():
    path = os.fsencode(TOP)
    while (room := 4095 - len(path)) > 0:
        path += b"/" + b"\xff" * (200 if room > 256 else room - 1)
        os.mkdir(path)
    with daemon([{**git, "command": "pwd -P | wc -c"}]):
        wait_for(lambda: client("line", "80", "--in", path) == "4096")
        assert client("line", "80", cwd=path) == "4096"

        # One level down, the client can't name its directory, and Stet's runtime says so.
        os.chdir(path)
        os.mkdir("d")
        assert client("line", "80", cwd="d", warning=".*the working folder has no path.*\n") == ""
        os.rmdir("d")
        os.chdir(TOP)


def the_folder_doesnt_grow():
    def visit(numbers):
        for number in numbers:
            request = f"line 80 {quote(make_directory(str(number), str(number)))}"
            assert ask(request) == "ok \n"
            wait_for(lambda: ask(request) == f"ok {number}\n", every=0.002)
        wait_for(lambda: len(os.listdir("run/.statusline-runs")) == 32)

    with daemon([git]):
        visit(range(100))
        visit(range(100, 1100))
    with daemon([git]):
        wait_for(lambda: not os.listdir("run/.statusline-runs"))


a_line_is_for_the_clients_directory_but_a_poke_is_for_all()
links_are_followed_as_the_system_does_but_join_nothing()
nothing_runs_without_a_directory_that_can_be_entered()
any_name_works_and_none_is_run()
the_longest_path_works()
the_folder_doesnt_grow()
