#!/usr/bin/env python3
"""Runs the built program, $PROGRAM, with more jobs than it has threads. It runs in an empty folder."""
import os
import resource
import sys
import time
from pathlib import Path

from shell_tests import expect_lines, start

_, max_files = resource.getrlimit(resource.RLIMIT_NOFILE)
if max_files < 4096:
    Path(os.environ["SKIP_FILE"]).write_text("300 jobs need a limit of 4,096 open files")
    sys.exit()
resource.setrlimit(resource.RLIMIT_NOFILE, (4096, max_files))

# Each test waits at a gate, so exactly as many begin as there are jobs.
os.mkdir("began")
os.mkfifo("gate")
gate = os.open("gate", os.O_RDWR)
tests = {f"{n:03}": f": > began/{n}; read _ < gate" for n in range(310)}
bench = start(tests, "-j", "300", "--timeout", "60s")
while len(os.listdir("began")) < 300 and bench.poll() is None:
    time.sleep(0.05)

time.sleep(0.5)
began = len(os.listdir("began"))
os.write(gate, b"\n" * len(tests))
expect_lines(bench, [f"PASS {name} (0 messages)" for name in tests])
assert began == 300, f"{began} tests ran at once"
