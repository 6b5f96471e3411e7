#!/usr/bin/env python3
"""Tests the built program, $PROGRAM, on tests that leave helpers. It runs in an empty folder."""
import time
from pathlib import Path

from shell_tests import errors_of, expect_lines, start

BASH = "#!/usr/bin/env bash\n"
STALLED = "message 1 (reset port=9) was stalled: the hub has no such port"

tests = {
    "a_sends": BASH + r"exec > >(tee /dev/null); printf '\3\0\1\11'",
    "b_logs": BASH + "exec 2> >(tee /dev/null >&2); echo why >&2; exit 1",
    "c_sends_later": r"(sleep 0.1; printf '\1\0\0'; echo done >&2; exit 3) & exit 0",
}
expect_lines(
    start(tests),
    [f"FAIL a_sends: {STALLED}", "FAIL b_logs: it exited with code 1", "PASS c_sends_later (1 message)"],
)
assert errors_of("b_logs") == "why\n" and errors_of("c_sends_later") == "done\n"


def is_gone(pid_file):
    return not Path("/proc", Path(pid_file).read_text().strip()).exists()


# A helper that stays is killed after half a second, or at the time limit if that comes first.
began = time.monotonic()
expect_lines(start({"a": "sleep 60 & echo $! > helper.pid; exit 0"}), ["PASS a (0 messages)"])
assert 0.5 <= time.monotonic() - began < 5 and is_gone("helper.pid")
expect_lines(start({"a": "sleep 60 & exit 0"}, "--timeout", "200ms"), ["FAIL a: it timed out"])
