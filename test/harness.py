"""Starts the built program, $PROGRAM, and talks to it, for the scripts in this folder."""
import contextlib
import json
import os
import re
import shutil
import socket
import subprocess
import sys
import tempfile
import time
from pathlib import Path
from urllib.parse import quote

README = Path(__file__).resolve().parent.parent / "README.md"

# The empty folder that the script was started in.
TOP = os.getcwd()

# With this setting, an item's answer is old from a poke until a later run has replaced it.
NO_GRACE = {"grace": "1us"}

# If any part of one of these directory names is run as code, it makes a file named x.
ODD_NAMES = [
    "my 100%",
    os.fsdecode(b"\xff"),
    "$(touch x)'#{pid}",
    "n\ntouch\tx",
    os.fsdecode(b"\xe6';touch x;''\n"),
    '-P "`touch x`" \\1 #(touch x) %H *,:}\\',
    "東京\U0010feff",  # The last character is the one that stands for the byte FF in Stet.
]


def skip(reason):
    Path(os.environ["SKIP_FILE"]).write_text(reason)
    sys.exit()


def skip_without(program):
    if not shutil.which(program):
        skip(f"{program} isn't installed")


def readme_example(text):
    """Returns README.md's one block of code that has this text."""
    blocks = re.findall(r"```\w*\n(.*?)```", README.read_text(encoding="utf-8"), re.S)
    [block] = [block for block in blocks if text in block]
    return block


def readme_items(name):
    """Returns the items of README.md's one config that has an item of this name."""
    return json.loads(readme_example(f'"name": "{name}"'))["items"]


def install():
    """Puts the program on the PATH as statusline."""
    os.mkdir(f"{TOP}/path")
    os.symlink(os.environ["PROGRAM"], f"{TOP}/path/statusline")
    os.environ["PATH"] = f"{TOP}/path:{os.environ['PATH']}"


def enter_new_folder():
    os.chdir(tempfile.mkdtemp(dir=TOP))


def make_directory(name, branch):
    os.mkdir(name)
    Path(name, "branch").write_text(branch)
    return os.path.abspath(name)


def serve_command(items, settings=None):
    named = [{"name": f"i{n}", **item} for n, item in enumerate(items)]
    with open("config.json", "w") as file:
        json.dump({"items": named, **(settings or {})}, file)
    return [os.environ["PROGRAM"], "--folder", "run", "serve", "--config", "config.json"]


def connect():
    connection = socket.socket(socket.AF_UNIX)
    connection.settimeout(2)
    connection.connect("run/socket")
    return connection


def ask(request):
    with connect() as connection:
        connection.sendall(request.encode() + b"\n")
        return connection.makefile("rb").read().decode()


def wait_for(condition, every=0.05):
    deadline = time.monotonic() + 30
    while time.monotonic() < deadline:
        with contextlib.suppress(FileNotFoundError, ConnectionRefusedError):
            if condition():
                return
        time.sleep(every)
    raise AssertionError(ask("status"))


def poke_and_view(directory=""):
    """Makes every item due, and views it, so that it runs."""
    names = set(re.findall(r"^[\w-]+", ask("status").removeprefix("ok "), re.M))
    assert ask(f"poke {' '.join(names)} {quote(directory)}") == "ok \n"
    ask(f"line 80 {quote(directory)}")


def run_again(state="", directory="", width=80):
    """Runs every item, and returns the line once each has ended in a state that begins this way.

    Until a run starts, `status` still describes the last one. So an item that may end in the same
    state twice running needs NO_GRACE.
    """

    def has_ended():
        states = re.findall(f"^.*?{re.escape(quote(directory))}: (.*)", ask("status"), re.M)
        pattern = f"waiting, (?!no answer yet|old){state}"
        return states and all(re.match(pattern, now) for now in states)

    poke_and_view(directory)
    wait_for(has_ended, every=0.002)
    reply = ask(f"line {width} {quote(directory)}")
    assert reply.startswith("ok ") and reply.endswith("\n"), reply
    return reply[3:-1]


@contextlib.contextmanager
def daemon(items, settings=None, **options):
    process = subprocess.Popen(serve_command(items, settings), **options)
    try:
        wait_for(lambda: ask("status"))
        yield process
    finally:
        process.terminate()
        process.wait()
