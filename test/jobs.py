#!/usr/bin/env python3
"""Runs more jobs than the bench has threads."""
import os
import resource
import sys
import time
from pathlib import Path

from harness import Bench, write_hub, write_tests

_, max_files = resource.getrlimit(resource.RLIMIT_NOFILE)
if max_files < 4096:
    Path(os.environ["SKIP_FILE"]).write_text("300 jobs need a limit of 4,096 open files")
    sys.exit()
resource.setrlimit(resource.RLIMIT_NOFILE, (4096, max_files))

# Each test waits at a gate, so exactly as many begin as there are jobs.
os.mkdir("began")
os.mkfifo("gate")
gate = os.open("gate", os.O_RDWR)
tests = {f"{n:03}": f": > began/{n}; read _ < gate" for n in range(310)}
write_hub(ports=1)
write_tests(tests)
bench = Bench("-j", "300", "--timeout", "60s")
bench.wait_until(lambda: len(os.listdir("began")) >= 300)

time.sleep(0.5)
began = len(os.listdir("began"))
os.write(gate, b"\n" * len(tests))
bench.expect_results([f"PASS {name} (0 messages)" for name in tests])
assert began == 300, f"{began} tests ran at once"
