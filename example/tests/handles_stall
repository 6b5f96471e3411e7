#!/usr/bin/env -S python3 -B
"""Breaks a rule on purpose, and says so first."""
from lib.bus import *

send(EXPECT_STALL)
assert send(READ, 5, 1) is None
