#!/usr/bin/env python3
"""Runs the bench with few open files to spare."""
import os
import resource
import subprocess
from pathlib import Path

from harness import Bench, write_hub, write_tests

write_hub(ports=1)


def expect_all_to_pass(tests, limit, inherited):
    print(f"with {inherited} of {limit} files in use")
    files = [os.open(os.devnull, os.O_RDONLY) for _ in range(inherited)]
    bench = Bench(
        "-j", str(len(tests)),
        pass_fds=files,
        preexec_fn=lambda: resource.setrlimit(resource.RLIMIT_NOFILE, (limit, limit)),
        stderr=subprocess.PIPE,
    )
    bench.expect_results([f"PASS {name} (0 messages)" for name in tests])
    for file in files:
        os.close(file)


# As long as there's room for one test, the rest wait their turn and none fails. The bench opens the
# data too, and would take it for tests if it ran out of files there.
few = {f"{number:02}": "exec sleep 0.2" for number in range(30)}
write_tests(few)
for number in range(100):
    Path("tests", f"{number}.txt").write_text("data")
for limit, inherited in [(64, 0), (64, 35), (128, 0), (128, 50), (256, 0), (256, 150), (256, 200)]:
    expect_all_to_pass(few, limit, inherited)

# The bench's spare files would hide a low count for each test, unless this many run at once.
many = {f"{number:03}": "exec sleep 2" for number in range(200)}
write_tests(many)
expect_all_to_pass(many, 1024, 0)
