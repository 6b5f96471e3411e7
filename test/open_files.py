#!/usr/bin/env python3
"""Runs the built program, $PROGRAM, with few open files to spare. It runs in an empty folder."""
import os
import resource
import subprocess
from pathlib import Path

Path("hub.json").write_text('{"ports": 1, "devices": []}')


def add_sleepers(folder, count, seconds):
    os.mkdir(folder)
    for number in range(count):
        Path(folder, str(number)).write_text(f"#!/bin/sh\nexec sleep {seconds}\n")
        Path(folder, str(number)).chmod(0o755)


def expect_all_to_pass(folder, count, limit, inherited):
    files = [os.open(os.devnull, os.O_RDONLY) for _ in range(inherited)]
    finished = subprocess.run(
        [os.environ["PROGRAM"], folder, "-d", "hub.json", "-j", str(count)],
        pass_fds=files,
        preexec_fn=lambda: resource.setrlimit(resource.RLIMIT_NOFILE, (limit, limit)),
        capture_output=True,
        text=True,
        timeout=120,
    )
    assert finished.stdout.endswith(f"\n{count} passed, 0 failed\n"), (
        f"with {inherited} of {limit} files in use, it printed:\n{finished.stdout}{finished.stderr}"
    )
    for file in files:
        os.close(file)


# As long as there's room for one test, the rest wait their turn and none fails. The bench opens the
# data too, and would take it for tests if it ran out of files there.
add_sleepers("few", 30, 0.2)
for number in range(100):
    Path("few", f"{number}.txt").write_text("data")
for limit, inherited in [(64, 0), (64, 35), (128, 0), (128, 50), (256, 0), (256, 150), (256, 200)]:
    expect_all_to_pass("few", 30, limit, inherited)

# The bench's spare files would hide a low count for each test, unless this many run at once.
add_sleepers("many", 200, 2)
expect_all_to_pass("many", 200, 1024, 0)
