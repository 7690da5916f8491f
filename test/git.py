#!/usr/bin/env python3
"""Runs README.md's git item in $PROGRAM, inside a repository, outside one and in broken ones."""
import json
import os
import re
import shutil
import subprocess
import sys
from pathlib import Path
from urllib.parse import quote

from harness import ask, daemon, wait_for

if not shutil.which("git"):
    Path(os.environ["SKIP_FILE"]).write_text("git isn't installed")
    sys.exit()

readme = (Path(__file__).parent.parent / "README.md").read_text(encoding="utf-8")
[config] = [block for block in re.findall("```json(.*?)```", readme, re.S) if '"git"' in block]
top = os.getcwd()
os.environ.update(HOME=top, GIT_CEILING_DIRECTORIES=top)


def git(*arguments):
    subprocess.run(["git", "-c", "user.name=A", "-c", "user.email=a@b", *arguments], check=True)


def shows(path, status, text):
    directory = quote(f"{top}/{path}")
    ask(f"poke git {directory}")
    ask(f"line 80 {directory}")
    wait_for(lambda: f"/{path}: waiting, {status}" in ask("status"))
    assert (reply := ask(f"line 80 {directory}")) == f"ok {text}\n", reply


with daemon(json.loads(config)["items"]):
    os.mkdir("plain")
    shows("plain", "nothing to show", "")

    git("init", "-q", "-b", "fix-login", "repo")
    os.mkdir("repo/src")
    shows("repo/src", "fresh", "fix-login")

    git("-C", "repo", "commit", "-q", "--allow-empty", "-m", "First")
    git("-C", "repo", "worktree", "add", "-q", "--detach", "../tree")
    shows("tree", "nothing to show", "")

    Path("repo/.git/config").write_text("[broken")
    shows("repo/src", "failed", "fix-login?")

    # Git says "not a git repository" of this too.
    shutil.rmtree("repo")
    shows("tree", "failed", "git?")
