#!/usr/bin/env python3
"""Runs README.md's examples."""
from pathlib import Path

from harness import Bench, write_tests

example = Path(__file__).parent.parent / "example"
Bench(tests=example / "tests", hub=example / "devices.json").expect_results([
    "PASS enumerates (18 messages)",
    "PASS handles_stall (2 messages)",
    "PASS recovers (29 messages)",
    "FAIL skips_reset: message 2 (set_address port=1 address=5) was stalled: the port hasn't been reset",
])

write_tests({"first": '''#!/usr/bin/env python3
import sys

def send(message):
    sys.stdout.buffer.write(bytes.fromhex(message))
    sys.stdout.buffer.flush()
    header = sys.stdin.buffer.read(3)
    return sys.stdin.buffer.read(header[1] * 256 + header[2])

send("03 0001 01")     # Reset port 1.
send("04 0001 01")     # End that reset.
send("05 0002 01 09")  # Give the device on port 1 the address 9.
send("07 0002 01 01")  # Choose its first configuration.
assert send("10 0002 09 01") == bytes([0x00, 0x15])  # Read endpoint 1 of address 9.
'''})
Bench(hub=example / "devices.json").expect_results(["PASS first (5 messages)"])
