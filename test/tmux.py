#!/usr/bin/env python3
"""Shows $PROGRAM's line in a real tmux, with the settings that README.md gives."""
import os
import shutil
import string
import subprocess
import sys
from pathlib import Path

from harness import daemon, wait_for

if not shutil.which("tmux"):
    Path(os.environ["SKIP_FILE"]).write_text("tmux isn't installed")
    sys.exit()


def tmux(server, *arguments):
    return subprocess.run(["tmux", "-S", server, *arguments], capture_output=True, text=True).stdout


def shown(text):
    Path("output").write_text(f"<{text}>")
    with daemon([{"command": "cat output"}]):
        try:
            # One tmux runs in another's pane, where its status line can be read.
            inner = "TMUX= tmux -S inner -f tmux.conf new 'sleep 60'"
            tmux("outer", "-f", "/dev/null", "new", "-d", "-x", "400", inner)
            wait_for(lambda: "<" in tmux("outer", "capture-pane", "-p"))
            return tmux("outer", "capture-pane", "-p").partition("<")[2].rpartition(">")[0]
        finally:
            tmux("inner", "kill-server")
            tmux("outer", "kill-server")


readme = (Path(__file__).parent.parent / "README.md").read_text(encoding="utf-8")
settings = [line for line in readme.splitlines() if line.startswith("set -g ")]
Path("tmux.conf").write_text("\n".join([*settings, "set -g status-interval 1\n"]))
os.mkdir("path")
os.symlink(os.environ["PROGRAM"], "path/statusline")
os.symlink("run", "statusline")
here = os.getcwd()
os.environ.update(PATH=f"{here}/path:{os.environ['PATH']}", XDG_RUNTIME_DIR=here, LC_ALL="C.UTF-8")

for text in [
    "3 unread in #Help",
    "".join(f"#{c}" for c in string.ascii_letters + string.digits + string.punctuation),
    " ".join("#" * n + rest for n in (1, 2, 3) for rest in ("", "S", "{pid}", "[bold]", "(id)", "東")),
]:
    assert (seen := shown(text)) == text, seen
