#!/usr/bin/env python3
"""Runs the built program, $PROGRAM, with many commands at once. It runs in an empty folder."""
import contextlib
import os
import resource
import subprocess
import time
from urllib.parse import quote

from harness import ask, connect, daemon, make_directory, serve_command, wait_for


def busy_commands_dont_block_each_other():
    with daemon([{"command": "echo x", "interval": "1ms"}] * 10):
        wait_for(lambda: ask("line 1") == "ok x\n")
        for _ in range(100):
            status = ask("status")
            assert "failed" not in status, status
            time.sleep(0.01)


def hung_commands_and_silent_clients_delay_nobody():
    hung = {"command": "sleep 60", "timeout": "1m"}
    with daemon([hung] * 80 + [{"command": "echo x"}]):
        wait_for(lambda: ask("line 80") == "ok x\n")
        with contextlib.ExitStack() as silent:
            for _ in range(30):
                silent.enter_context(connect())
            for _ in range(100):
                assert ask("line 80") == "ok x\n"  # It raises if a reply takes 2 s.
        assert ask("status").count("running") == 80


def the_largest_answers_and_request_are_served():
    with daemon([{"command": "head -c 65536 /dev/zero | tr '\\0' x"}] * 50):
        whole = "ok " + " | ".join(["x" * 65536] * 50) + "\n"
        wait_for(lambda: ask(f"line {1 << 56}") == whole)
        assert ask("line 65535") == "ok \n"
        request = ("line 65536" + " i0" * 349_000).ljust((1 << 20) - 1)  # The newline counts too.
        assert ask(request) == "ok " + "x" * 65536 + "\n"


def the_largest_answers_and_request_are_counted():
    answer = "x" * 65536
    with daemon([{"command": "head -c 65536 /dev/zero | tr '\\0' x"}] * 50, {"more_mark": "+"}):
        whole = " | ".join([answer] * 50)
        wait_for(lambda: ask(f"line {1 << 56}") == f"ok {whole}\n")
        assert ask(f"line {len(whole)}") == f"ok {whole}\n"
        for hidden in (1, 9, 10, 49, 50):
            counted = " | ".join([answer] * (50 - hidden) + [f"+{hidden}"])
            assert ask(f"line {len(counted)}") == f"ok {counted}\n"
        assert ask("line 2") == "ok \n"
        request = ("line 65536" + " i0 i1" * 174_000).ljust((1 << 20) - 1)
        assert ask(request) == "ok +2\n"


def the_largest_requests_for_the_longest_directories_are_served():
    paths = ["/" + "%FF" * 4092 + f"{number:02}" for number in range(32)]
    with daemon([{"command": "echo x", "per_directory": True}]):
        for path in paths:
            wait_for(lambda: ask(f"line 80 {path}") == "ok i0?\n", every=0.005)
        assert ask("status").count("failed") == 32

        names = " i0" * 345_000
        start = time.monotonic()
        assert ask(f"line 80{names} {paths[0]}") == "ok i0?\n"
        assert ask(f"poke{names} {paths[0]}") == "ok \n"
        assert time.monotonic() - start < 1


def oversized_and_trickled_requests_are_dropped():
    with daemon([{"command": "echo x"}]):
        with contextlib.suppress(BrokenPipeError, ConnectionResetError):
            assert ask("line 80".ljust(1 << 20)) == ""  # With its newline, it's a byte too long.

        # The 5 s are for the whole request, and don't start again with each byte.
        with connect() as connection:
            start = time.monotonic()
            with contextlib.suppress(BrokenPipeError, ConnectionResetError):
                while time.monotonic() - start < 15:
                    connection.sendall(b" ")
                    time.sleep(0.1)
            assert 4 < time.monotonic() - start < 15
        assert ask("status") == "ok i0: not viewed, no answer yet\n"


def limit_files(count):
    return lambda: resource.setrlimit(resource.RLIMIT_NOFILE, (count, count))


def more_commands_than_descriptors_are_refused():
    hung = {"command": "sleep 60"}
    for items in ([hung] * 50, [hung] * 18 + [{**hung, "per_directory": True}]):
        result = subprocess.run(
            serve_command(items), preexec_fn=limit_files(256), capture_output=True, timeout=10
        )
        assert result.returncode == 1 and b"ulimit -n to be at least 600" in result.stderr, result


def runs_that_hang_in_every_directory_fit_the_limit_on_descriptors():
    hung = {"command": "echo >> started; exec sleep 60", "timeout": "1m", "per_directory": True}
    paths = [make_directory(str(number), "") for number in range(33)]
    with daemon([hung] * 3, preexec_fn=limit_files(100 + 3 * 320)):
        for path in paths[:32]:
            assert ask(f"line 80 {quote(path)}") == "ok \n"
        wait_for(lambda: all(os.path.getsize(f"{path}/started") == 3 for path in paths[:32]))
        assert ask(f"line 80 {quote(paths[32])}") == "ok i0? | i1? | i2?\n"
        assert ask("status").count("running") == 96
    assert not os.path.exists(f"{paths[32]}/started")


busy_commands_dont_block_each_other()
hung_commands_and_silent_clients_delay_nobody()
the_largest_answers_and_request_are_served()
the_largest_answers_and_request_are_counted()
the_largest_requests_for_the_longest_directories_are_served()
oversized_and_trickled_requests_are_dropped()
more_commands_than_descriptors_are_refused()
runs_that_hang_in_every_directory_fit_the_limit_on_descriptors()
