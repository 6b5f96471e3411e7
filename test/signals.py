#!/usr/bin/env python3
"""Sends signals to the built program, $PROGRAM, while a test runs. It runs in an empty folder."""
import json
import os
import signal
import subprocess
import time
from pathlib import Path

device = {"port": 1, "descriptor": "ab" * 1024, "configurations": []}
Path("hub.json").write_text(json.dumps({"ports": 1, "devices": [device]}))

# It reads no replies, so its last message is still in the pipe when the signal comes.
deaf = r"""
printf '\003\000\001\001\004\000\001\001'
printf '\006\000\002\001\000%.0s' $(seq 1000)
sleep 0.5
printf '\003\000\001\011'
sleep 60 & echo $! > sleeper.new; mv sleeper.new sleeper.pid; wait
"""
os.mkdir("tests")
for name, source in {"a": deaf, "b": "exit 0"}.items():
    Path("tests", name).write_text(f"#!/bin/sh\n{source}\n")
    Path("tests", name).chmod(0o755)

# A signal ends the tests and what they started, and each still gets its result and transcript.
for sent in [signal.SIGHUP, signal.SIGINT, signal.SIGTERM]:
    # Under nohup or in a shell's background, the bench would inherit a signal as ignored.
    signal.signal(sent, signal.SIG_DFL)
    sleeper = Path("sleeper.pid")
    sleeper.unlink(missing_ok=True)
    command = [os.environ["PROGRAM"], "tests", "-d", "hub.json", "-j", "1", "--timeout", "1m"]
    bench = subprocess.Popen(command, stdout=subprocess.PIPE, text=True)
    while not sleeper.exists() and bench.poll() is None:
        time.sleep(0.02)

    bench.send_signal(sent)
    lines = bench.communicate(timeout=60)[0].splitlines()
    expected = [
        "FAIL a: message 1003 (reset port=9) was stalled: the hub has no such port; "
        "it was interrupted",
        "FAIL b: it wasn't run",
        "0 passed, 2 failed",
    ]
    assert lines == expected, f"after {sent.name}, it printed {lines}"
    assert len(Path("transcripts/a.log").read_text().splitlines()) == 2 * 1003 + 1
    assert bench.returncode == -sent, f"after {sent.name}, it ended with {bench.returncode}"
    assert not Path("/proc", sleeper.read_text().strip()).exists(), f"{sent.name} left a process"

# Whenever a signal comes in a busy run, no test is blamed for it, and each has its own transcript.
os.mkdir("quick")
names = [f"{number:04}" for number in range(2000)]
for name in names:
    Path("quick", name).write_text("#!/bin/sh\n")
    Path("quick", name).chmod(0o755)

for results_before in range(1, 20, 4):
    command = [os.environ["PROGRAM"], "quick", "-d", "hub.json", "-j", "8", "--timeout", "1m"]
    with subprocess.Popen(command, stdout=subprocess.PIPE, text=True) as bench:
        lines = [bench.stdout.readline() for _ in range(results_before)]
        bench.terminate()
        lines += bench.stdout.readlines()

    assert len(lines) == len(names) + 1
    for name, line in zip(names, lines):
        assert line in [
            f"PASS {name} (0 messages)\n",
            f"FAIL {name}: it was interrupted\n",
            f"FAIL {name}: it wasn't run\n",
        ], f"it printed {line}"
        assert Path("transcripts", f"{name}.log").read_text() == line

# Tests with no execute bit need no process, but a signal is still noticed in a long row of them.
os.mkdir("lost")
names = [f"{number:04}" for number in range(10000)]
for name in names:
    Path("lost", name).write_text("#!/bin/sh\n")

command = [os.environ["PROGRAM"], "lost", "-d", "hub.json"]
with subprocess.Popen(command, stdout=subprocess.PIPE, text=True) as bench:
    lines = [bench.stdout.readline()]
    bench.terminate()
    lines += bench.stdout.readlines()

reached = sum("no execute bit" in line for line in lines)
assert 0 < reached < len(names), f"{reached} tests had their turn before the signal was noticed"
assert lines == (
    [f"FAIL {name}: it couldn't be started: it has no execute bit\n" for name in names[:reached]]
    + [f"FAIL {name}: it wasn't run\n" for name in names[reached:]]
    + [f"0 passed, {len(names)} failed\n"]
)

# A test that exits while the bench is suspended is judged by its exit code, though it's seen late.
os.mkdir("suspended")
for name, code in {"a": 0, "b": 3}.items():
    source = f"touch {name}.began; until test -e stopped; do sleep 0.02; done; exit {code}"
    Path("suspended", name).write_text(f"#!/bin/sh\n{source}\n")
    Path("suspended", name).chmod(0o755)

command = [os.environ["PROGRAM"], "suspended", "-d", "hub.json", "-j", "2", "--timeout", "4s"]
with subprocess.Popen(command, stdout=subprocess.PIPE, text=True) as bench:
    while not (Path("a.began").exists() and Path("b.began").exists()) and bench.poll() is None:
        time.sleep(0.02)

    bench.send_signal(signal.SIGSTOP)
    Path("stopped").touch()
    time.sleep(4.5)
    bench.send_signal(signal.SIGCONT)
    lines = bench.stdout.read().splitlines()

assert lines == ["PASS a (0 messages)", "FAIL b: it exited with code 3", "1 passed, 1 failed"], lines
