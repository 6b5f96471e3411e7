"""Runs the built program, $PROGRAM, on tests that are each a line of shell, with a hub of one port."""
import os
import shutil
import subprocess
from pathlib import Path


def write_tests(tests):
    """Replaces the folder of tests. A test that has no #! line of its own is run by sh."""
    Path("hub.json").write_text('{"ports": 1, "devices": []}')
    shutil.rmtree("tests", ignore_errors=True)
    os.mkdir("tests")
    for name, source in tests.items():
        Path("tests", name).write_text(source if source.startswith("#!") else f"#!/bin/sh\n{source}\n")
        Path("tests", name).chmod(0o755)


def start(tests, *options):
    write_tests(tests)
    command = [os.environ["PROGRAM"], "tests", "-d", "hub.json", *options]
    return subprocess.Popen(command, stdout=subprocess.PIPE, text=True)


def expect_lines(bench, lines):
    """Checks the results, and the totals and exit code that go with them."""
    failed = sum(line.startswith("FAIL") for line in lines)
    expected = [*lines, f"{len(lines) - failed} passed, {failed} failed"]
    printed = bench.communicate(timeout=300)[0].splitlines()
    wrong = [pair for pair in zip(expected, printed) if pair[0] != pair[1]]
    assert printed == expected, f"in {len(printed)} lines, (expected, printed) has {wrong[:5]}"
    assert bench.returncode == min(failed, 1), f"it exited with {bench.returncode}"


def errors_of(name):
    return Path("transcripts", f"{name}.stderr").read_text()
