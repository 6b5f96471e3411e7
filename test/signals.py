#!/usr/bin/env python3
"""Sends signals to the built program, $PROGRAM, while a test runs. It runs in an empty folder."""
import os
import signal
import subprocess
import time
from pathlib import Path

Path("hub.json").write_text('{"ports": 1, "devices": []}')
os.mkdir("tests")
for name, line in [
    ("a", "sleep 60 & echo $! > sleeper.new; mv sleeper.new sleeper.pid; wait"),
    ("b", "exit 0"),
]:
    Path("tests", name).write_text(f"#!/bin/sh\n{line}\n")
    Path("tests", name).chmod(0o755)

# A signal ends the tests and what they started, and each still gets its result.
for sent in [signal.SIGHUP, signal.SIGINT, signal.SIGTERM]:
    # Under nohup or in a shell's background, the bench would inherit a signal as ignored.
    signal.signal(sent, signal.SIG_DFL)
    sleeper = Path("sleeper.pid")
    sleeper.unlink(missing_ok=True)
    command = [os.environ["PROGRAM"], "tests", "-d", "hub.json", "-j", "1", "--timeout", "1m"]
    bench = subprocess.Popen(command, stdout=subprocess.PIPE, text=True)
    while not sleeper.exists() and bench.poll() is None:
        time.sleep(0.02)

    bench.send_signal(sent)
    lines = bench.communicate()[0].splitlines()
    expected = ["FAIL a: it was interrupted", "FAIL b: it wasn't run", "0 passed, 2 failed"]
    assert lines == expected, f"after {sent.name}, it printed {lines}"
    assert bench.returncode == -sent, f"after {sent.name}, it ended with {bench.returncode}"
    assert not Path("/proc", sleeper.read_text().strip()).exists(), f"{sent.name} left a process"
