#!/usr/bin/env python3
"""Runs README.md's git item in $PROGRAM, inside a repository, outside one and in broken ones."""
import os
import shutil
import subprocess
from pathlib import Path
from urllib.parse import quote

from harness import TOP, ask, daemon, readme_items, skip_without, wait_for

skip_without("git")
os.environ.update(HOME=TOP, GIT_CEILING_DIRECTORIES=TOP)


def git(*arguments):
    subprocess.run(["git", "-c", "user.name=A", "-c", "user.email=a@b", *arguments], check=True)


def shows(path, status, text):
    directory = quote(f"{TOP}/{path}")
    ask(f"poke git {directory}")
    ask(f"line 80 {directory}")
    wait_for(lambda: f"/{path}: waiting, {status}" in ask("status"))
    assert (reply := ask(f"line 80 {directory}")) == f"ok {text}\n", reply


with daemon(readme_items("git")):
    os.mkdir("plain")
    shows("plain", "nothing to show", "")

    git("init", "-q", "-b", "fix-login", "repo")
    os.mkdir("repo/src")
    shows("repo/src", "fresh", "fix-login")

    git("-C", "repo", "commit", "-q", "--allow-empty", "-m", "First")
    git("-C", "repo", "worktree", "add", "-q", "--detach", "../tree")
    shows("tree", "nothing to show", "")

    Path("repo/.git/config").write_text("[broken")
    shows("repo/src", "failed", "fix-login?")

    # Git says "not a git repository" of this too.
    shutil.rmtree("repo")
    shows("tree", "failed", "git?")
