#!/usr/bin/env python3
"""Runs README.md's two grep commands in $PROGRAM. Each warns, is blank and breaks in turn."""
import os
import re
from pathlib import Path

from harness import NO_GRACE, ask, daemon, readme_items, run_again

backup, raid = Path("backup.state"), Path("raid.state")
os.environ.update(HOME=os.getcwd(), LC_ALL="C.UTF-8")

with daemon([{**item, **NO_GRACE} for item in readme_items("raid")]):
    backup.write_text("backup failed\n")
    raid.write_text("md0 degraded\nmd1 degraded\n")
    assert run_again("fresh") == "backup failed | md0 degraded"
    assert ask("line 13") == "ok md0 degraded\n"

    backup.write_text("done\n")
    raid.write_text("md0 clean\n")
    assert run_again("nothing to show") == ""

    backup.write_bytes(b"backup failed: caf\xe9.txt\n")
    raid.write_bytes(b"\0\nmd0 degraded\n")
    assert (line := run_again()) == "backup failed: caf\ufffd.txt | md0 degraded", line

    # No byte hides a warning, whether it's on an earlier line, on the same one or on a later one.
    for odd in [bytes([code]) for code in range(256)] + [b"\0" * 4096]:
        for layout in (b"@ \nWORD\n", b"@  x WORD @\n", b"WORD\n@"):
            backup.write_bytes(layout.replace(b"WORD", b"failed").replace(b"@", odd))
            raid.write_bytes(layout.replace(b"WORD", b"degraded").replace(b"@", odd))
            line = run_again()
            assert re.fullmatch(r".*failed.* \| .*degraded.*", line), (odd, layout, line)
            assert (status := ask("status")).count("fresh") == 2, (odd, layout, status)

    backup.write_bytes(b"ok \xe9\n")
    raid.write_bytes(b"\0\nok\n")
    assert run_again("nothing to show") == ""

    backup.unlink()
    raid.unlink()
    assert run_again("failed") == "backup? | raid?"
    assert ask("line 7") == "ok raid?\n"
