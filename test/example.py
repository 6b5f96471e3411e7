#!/usr/bin/env python3
"""Runs README.md's example."""
from pathlib import Path

from harness import Bench

example = Path(__file__).parent.parent / "example"
Bench(tests=example / "tests", hub=example / "devices.json").expect_results([
    "PASS enumerates (18 messages)",
    "PASS handles_stall (2 messages)",
    "PASS recovers (29 messages)",
    "FAIL skips_reset: message 2 (set_address port=1 address=5) was stalled: the port hasn't been reset",
])
