#!/usr/bin/env python3
"""Tests the ways that a test's process can end, and what's left of it afterward."""
from pathlib import Path

from harness import Bench, errors_of, is_gone, write_hub, write_tests

write_hub(ports=1, devices=[{"port": 1, "descriptor": "d1", "configurations": []}])
write_tests({
    "closes_input": r'exec <&-; printf "\001\000\000"; sleep 0.1; printf "\001\000\000"',
    "crashes": r'ulimit -c 0; echo dying >&2; printf "\003\000"; kill -SEGV $$',
    "gets_sigpipe": "kill -PIPE $$",
    "goes_on": r"""printf "\004\000\001\001"; test "$(od -An -N3 -tx1)" = " 81 00 00" || exit 4
        printf "\001\000\000"; test "$(od -An -N4 -tx1)" = " 83 00 01 01" && exit 3""",
    "hangs": 'trap "" TERM; setsid sleep 60 & echo $! > escaped.pid; wait',
    "leaves_child": "sleep 60 & echo $! > leftover.pid",
    "leaves_writer":
        'mkfifo alive; setsid sh -c "cat alive; sleep 1.5; echo > outlived" & exec 3> alive',
    "prints": "echo hello; cat > /dev/null",
    "reads_stall":
        r'printf "\040\000\000\020\000\002\005\001"; test "$(od -An -N6 -tx1)" = " 80 00 00 81 00 00"',
    "stops_itself": "kill -STOP $$",
    "traps": 'trap "echo > warned; exit" HUP INT TERM; sleep 60 & wait',
    "traps_in_child": '(trap "echo > warned; exit" HUP INT TERM; sleep 60 & wait) & sleep 0.5',
})
Path("tests/without_format").write_text("nonsense\n")
Path("tests/without_format").chmod(0o755)

Bench("-j", "13", "--timeout", "3s").expect_results([
    "PASS closes_input (2 messages)",
    "FAIL crashes: message 1 (starting 0300) is truncated; it crashed with SIGSEGV",
    "FAIL gets_sigpipe: it crashed with SIGPIPE",
    "FAIL goes_on: message 1 (end_reset port=1) was stalled: the port isn't in reset; "
    "it exited with code 3",
    "FAIL hangs: it timed out",
    "PASS leaves_child (0 messages)",
    "PASS leaves_writer (0 messages)",
    "FAIL prints: message 1 (starting 68656c) has an unknown code",
    "PASS reads_stall (2 messages)",
    "FAIL stops_itself: it timed out",
    "FAIL traps: it timed out",
    "PASS traps_in_child (0 messages)",
    "FAIL without_format: it couldn't be started: it isn't a program",
])
assert is_gone("escaped.pid") and is_gone("leftover.pid")
assert "dying" in errors_of("crashes")
assert not Path("warned").exists() and not Path("outlived").exists()
