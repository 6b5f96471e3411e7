#!/usr/bin/env python3
"""Tests the built program, $PROGRAM, on tests that close their output. It runs in an empty folder."""
from shell_tests import errors_of, expect_lines, start

# An output that ends in part of a message closes the input. One that ends after whole ones doesn't.
tests = {
    "cut": r"printf '\5\0\2\1'; exec >&-; cat > /dev/null",
    "cut2": r"printf '\1\0\0\5'; exec >&-; wc -c >&2",
    "whole": r"printf '\1\0\0'; exec >&-; cat > /dev/null",
}
expect_lines(
    start(tests, "--timeout", "3s"),
    [
        "FAIL cut: message 1 (starting 050002) is truncated",
        "FAIL cut2: message 2 (starting 05) is truncated",
        "FAIL whole: it timed out",
    ],
)
assert errors_of("cut2") == "4\n"
