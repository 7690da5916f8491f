#!/usr/bin/env python3
"""Runs README.md's first example as it's shown, and then its everyday config, with $PROGRAM."""
import os
import re
import subprocess

from harness import TOP, daemon, install, readme_example, readme_items, run_again

install()
os.environ.update(TMPDIR=TOP, LC_ALL="C")

# It once only worked if the daemon won a race, so it's tried many times.
for _ in range(20):
    command = ["timeout", "30", "sh", "-c", readme_example("mktemp")]
    result = subprocess.run(command, capture_output=True, text=True)
    assert result.returncode == 0 and result.stderr == "", result
    assert result.stdout == readme_example("Bohemian Rhapsody | "), result

with daemon(readme_items("user")):
    line = run_again("fresh")
    assert re.fullmatch(r"\S+ \| load [\d.]+ \| \w{3} \d\d \w{3} \d\d:\d\d", line), line
