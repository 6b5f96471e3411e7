#!/usr/bin/env python3
"""Runs the built program, $PROGRAM, with few open files to spare. It runs in an empty folder."""
import os
import resource
import subprocess
from pathlib import Path

Path("hub.json").write_text('{"ports": 1, "devices": []}')
os.mkdir("tests")
for number in range(30):
    Path("tests", str(number)).write_text("#!/bin/sh\nexec sleep 0.2\n")
    Path("tests", str(number)).chmod(0o755)

# As long as there's room for one test, the rest wait their turn and none fails.
for limit, inherited in [(64, 0), (64, 35), (128, 0), (128, 50), (256, 0), (256, 150), (256, 200)]:
    files = [os.open(os.devnull, os.O_RDONLY) for _ in range(inherited)]
    finished = subprocess.run(
        [os.environ["PROGRAM"], "tests", "-d", "hub.json", "-j", "30"],
        pass_fds=files,
        preexec_fn=lambda: resource.setrlimit(resource.RLIMIT_NOFILE, (limit, limit)),
        stdout=subprocess.PIPE,
        text=True,
        timeout=120,
    )
    assert finished.stdout.endswith("\n30 passed, 0 failed\n"), (
        f"with {inherited} of {limit} files in use, it printed:\n{finished.stdout}"
    )
    for file in files:
        os.close(file)
