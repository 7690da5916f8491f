#!/usr/bin/env python3
"""Checks that $PROGRAM counts no character as narrower than the C library, and so tmux, does."""
import ctypes
import itertools
import locale
from pathlib import Path

from harness import ask, daemon, wait_for

locale.setlocale(locale.LC_CTYPE, "C.UTF-8")
wcwidth = ctypes.CDLL(None).wcwidth
serials = itertools.count()


def check(chars):
    tag = f"{next(serials)}:"
    Path("output").write_bytes((tag + chars).encode())
    ask("poke i0")
    wait_for(lambda: ask("line 99999").startswith(f"ok {tag}"), every=0.002)
    columns = sum(wcwidth(ord(c)) for c in ask("line 99999")[3:-1])
    assert ask(f"line {columns - 1}") == "ok \n", f"too wide: {chars[0]!a} to {chars[-1]!a}"

    # A character that's counted as wider could make up for one that's counted as narrower.
    if len(chars) > 1 and ask(f"line {columns}") == "ok \n":
        check(chars[: len(chars) // 2])
        check(chars[len(chars) // 2 :])


known = "".join(chr(code) for code in range(0x20, 0x110000) if wcwidth(code) >= 0)
with daemon([{"command": "cat output", "grace": "1m"}]):
    for at in range(0, len(known), 1000):
        check(known[at : at + 1000])
