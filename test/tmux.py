#!/usr/bin/env python3
"""Shows $PROGRAM's line in a real tmux, with the settings that README.md gives."""
import contextlib
import os
import string
import subprocess
import time
from pathlib import Path

from harness import ODD_NAMES, TOP, daemon, install, make_directory, readme_example, skip_without, wait_for

skip_without("tmux")


def tmux(server, *arguments):
    return subprocess.run(["tmux", "-S", server, *arguments], capture_output=True, text=True).stdout


def screen():
    return tmux("outer", "capture-pane", "-p").rstrip()


@contextlib.contextmanager
def session(items, settings=None, columns=400, ready="<"):
    with daemon(items, settings):
        try:
            # One tmux runs in another's pane, where its status line can be read.
            inner = "TMUX= tmux -S inner -f tmux.conf new 'sleep 60'"
            tmux("outer", "-f", "/dev/null", "new", "-d", "-x", str(columns), inner)
            wait_for(lambda: ready in screen())
            yield
        finally:
            tmux("inner", "kill-server")
            tmux("outer", "kill-server")


def on_screen():
    return screen().partition("<")[2].rpartition(">")[0]


def shown(text):
    Path("output").write_text(f"<{text}>")
    with session([{"command": "cat output"}]):
        return on_screen()


Path("tmux.conf").write_text(readme_example("set -g "))
install()
os.symlink("run", "statusline")
os.environ.update(XDG_RUNTIME_DIR=TOP, LC_ALL="C.UTF-8")

for text in [
    "3 unread in #Help",
    "".join(f"#{c}" for c in string.ascii_letters + string.digits + string.punctuation),
    " ".join("#" * n + rest for n in (1, 2, 3) for rest in ("", "S", "{pid}", "[bold]", "(id)", "東")),
]:
    assert (seen := shown(text)) == text, seen

# A line that fills its half is shown whole, up to the widest terminal that tmux allows.
for columns in (20, 81, 402, 2000, 10000):
    print(f"{columns} columns", flush=True)
    room = columns // 2 - len("()")
    for text in ("x" * room, "#" * room, "東" * (room // 2) + "x" * (room % 2)):
        Path("output").write_text(f"({text})", encoding="utf-8")
        with session([{"command": "cat output"}], columns=columns, ready=f"({text[0]}"):
            wait_for(lambda: screen().endswith(f"({text})"))

song = "Bohemian Rhapsody - Queen"
songs = [{"command": f"echo {song}"}] * 9 + [{"command": "printf 'RAID degraded\\n\\n10'"}]
for columns, count, end in [(480, 7, "RAID degraded | +2"), (2000, 9, "RAID degraded")]:
    with session(songs, {"more_mark": "+"}, columns, ready=song):
        wait_for(lambda: screen().endswith("  " + f"{song} | " * count + end))

# The line follows the active pane, whatever its directory is called.
Path("branch").write_text("<top>")
with session([{"command": "cat branch", "per_directory": True}]):
    delays = []
    for number, name in enumerate(ODD_NAMES):
        os.symlink(make_directory(name, f"<odd {number}>"), f"link{number}")
        start = time.monotonic()
        tmux("inner", "split-window" if number % 2 else "new-window", f"cd link{number} && sleep 60")
        wait_for(lambda: on_screen() == f"odd {number}")
        delays.append(time.monotonic() - start)

    # A busy machine may hold up a few of them.
    assert sorted(delays)[len(delays) // 2] < 2.5, delays
    tmux("inner", "select-window", "-t", ":^")
    wait_for(lambda: on_screen() == "top")
assert not list(Path().rglob("x"))
