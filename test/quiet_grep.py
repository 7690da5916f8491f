#!/usr/bin/env python3
"""Runs README.md's two grep commands in $PROGRAM. Each warns, is blank and breaks in turn."""
import os
import re
from pathlib import Path

from harness import ask, daemon, readme_items, wait_for

backup, raid = Path("backup.state"), Path("raid.state")
os.environ.update(HOME=os.getcwd(), LC_ALL="C.UTF-8")


def run_both(status=""):
    ask("poke backup raid")
    ask("line 80")
    wait_for(lambda: ask("status").count(f"waiting, {status}") == 2, every=0.002)


with daemon(readme_items("raid")):
    backup.write_text("backup failed\n")
    raid.write_text("md0 degraded\nmd1 degraded\n")
    run_both("fresh")
    assert ask("line 80") == "ok backup failed | md0 degraded\n"
    assert ask("line 13") == "ok md0 degraded\n"

    backup.write_text("done\n")
    raid.write_text("md0 clean\n")
    run_both("nothing to show")
    assert ask("line 80") == "ok \n"

    backup.write_bytes(b"backup failed: caf\xe9.txt\n")
    raid.write_bytes(b"\0\nmd0 degraded\n")
    run_both()
    assert (line := ask("line 80")) == "ok backup failed: caf\ufffd.txt | md0 degraded\n", line

    # No byte hides a warning, whether it's on an earlier line, on the same one or on a later one.
    for odd in [bytes([code]) for code in range(256)] + [b"\0" * 4096]:
        for layout in (b"@ \nWORD\n", b"@  x WORD @\n", b"WORD\n@"):
            backup.write_bytes(layout.replace(b"WORD", b"failed").replace(b"@", odd))
            raid.write_bytes(layout.replace(b"WORD", b"degraded").replace(b"@", odd))
            run_both()
            line = ask("line 80")
            assert re.fullmatch(r"ok .*failed.* \| .*degraded.*\n", line), (odd, layout, line)
            assert (status := ask("status")).count("fresh") == 2, (odd, layout, status)

    backup.write_bytes(b"ok \xe9\n")
    raid.write_bytes(b"\0\nok\n")
    run_both("nothing to show")
    assert ask("line 80") == "ok \n"

    backup.unlink()
    raid.unlink()
    run_both("failed")
    assert ask("line 80") == "ok backup? | raid?\n"
    assert ask("line 7") == "ok raid?\n"
