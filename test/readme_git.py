#!/usr/bin/env python3
"""Runs README.md's git item in $PROGRAM, inside a repository, outside one and in broken ones."""
import os
import shutil
import subprocess
from pathlib import Path

from harness import TOP, daemon, readme_items, run_again, skip_without

skip_without("git")
os.environ.update(HOME=TOP, GIT_CEILING_DIRECTORIES=TOP)


def git(*arguments):
    subprocess.run(["git", "-c", "user.name=A", "-c", "user.email=a@b", *arguments], check=True)


def shows(path, status, text):
    assert (line := run_again(status, f"{TOP}/{path}")) == text, line


with daemon(readme_items("git")):
    os.mkdir("plain")
    shows("plain", "nothing to show", "")

    git("init", "-q", "-b", "fix-login", "repo")
    os.mkdir("repo/src")
    shows("repo/src", "fresh", "fix-login")

    git("-C", "repo", "commit", "-q", "--allow-empty", "-m", "First")
    git("-C", "repo", "worktree", "add", "-q", "--detach", "../tree")
    shows("tree", "nothing to show", "")

    Path("repo/.git/config").write_text("[broken")
    shows("repo/src", "failed", "fix-login?")

    # Git says "not a git repository" of this too.
    shutil.rmtree("repo")
    shows("tree", "failed", "git?")
