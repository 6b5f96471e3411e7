"""What the scripts in test/ and slow/ share. It's the only file here that isn't a test.

Each script starts in an empty folder, with the built program's path in $PROGRAM, and goes like this:

    write_hub(ports=1)
    write_tests({"a": "exit 0"})
    Bench("-j", "1").expect_results(["PASS a (0 messages)"])
"""
import json
import os
import shutil
import subprocess
import sys
import time
from pathlib import Path

# The first line of a test that's written in Python.
PYTHON = f"#!{sys.executable}\n"


def expect_equal(actual, expected):
    assert actual == expected, f"expected {expected!r}, but got {actual!r}"


def write_hub(ports, devices=()):
    Path("hub.json").write_text(json.dumps({"ports": ports, "devices": devices}))


def write_tests(sources, mode=0o755):
    """Replaces the folder tests/. A source that has no #! line of its own is run by sh."""
    shutil.rmtree("tests", ignore_errors=True)
    os.mkdir("tests")
    for name, source in sources.items():
        test = Path("tests", name)
        test.write_text(source if source.startswith("#!") else f"#!/bin/sh\n{source}\n")
        test.chmod(mode)


class Bench(subprocess.Popen):
    """A run of the built program, which starts at once. Any other `settings` are Popen's."""

    def __init__(self, *options, tests="tests", hub="hub.json", **settings):
        command = [os.environ["PROGRAM"], tests, "--devices", hub, *options]
        # With a buffer, `read_lines` would take output that `finish` then misses.
        super().__init__(command, stdout=subprocess.PIPE, bufsize=0, **settings)
        self.printed = b""
        self.warnings = None

    def wait_until(self, condition, seconds=120):
        """Also returns if the bench has ended, so that a check of its results can say why."""
        deadline = time.monotonic() + seconds
        while not condition() and self.poll() is None:
            if time.monotonic() > deadline:
                self.kill()
                raise TimeoutError(f"the wait wasn't over after {seconds} s")
            time.sleep(0.02)

    def read_lines(self, count):
        """Waits until the bench has printed this many more lines."""
        for _ in range(count):
            self.printed += self.stdout.readline()

    def finish(self, seconds=120):
        """Waits for the run to end, and returns all its lines. This sets `warnings` if they're piped."""
        if not self.stdout.closed:
            try:
                rest, self.warnings = self.communicate(timeout=seconds)
            finally:
                self.kill()
            self.printed += rest

        *lines, unfinished = self.printed.decode().split("\n")
        expect_equal(unfinished, "")
        return lines

    def expect_results(self, results, ended_by=None, seconds=120):
        """Checks the results and their totals, and the exit code or else the signal that ends the run."""
        failed = sum(line.startswith("FAIL") for line in results)
        expected = [*results, f"{len(results) - failed} passed, {failed} failed"]
        printed = self.finish(seconds)
        wrong = [pair for pair in zip(expected, printed) if pair[0] != pair[1]]
        assert printed == expected, (
            f"in {len(printed)} lines, (expected, printed) has {wrong[:5]}. Warnings: {self.warnings}"
        )
        expect_equal(self.returncode, -ended_by if ended_by else min(failed, 1))


def log_of(name):
    return Path("transcripts", f"{name}.log").read_text()


def errors_of(name):
    return Path("transcripts", f"{name}.stderr").read_text()


def is_gone(pid_file):
    return not Path("/proc", Path(pid_file).read_text().strip()).exists()


def exchanging(exchanges):
    """Returns the source of a test that sends each message and checks its reply. Both are in hex."""
    return PYTHON + f"""import sys
for message, reply in {exchanges}:
    sys.stdout.buffer.write(bytes.fromhex(message))
    sys.stdout.buffer.flush()
    assert sys.stdin.buffer.read(len(reply) // 2).hex() == reply
"""


def expect_conversations(cases, *options):
    """Runs a test for each case, and checks their results and their transcripts.

    `cases` maps a test's result to its steps. A step has a message's bytes and how it's shown, the
    same for its reply, and any further lines.
    """
    names = {result: result.split()[1].rstrip(":") for result in cases}
    write_tests({
        names[result]: exchanging([(step[0], step[2]) for step in steps])
        for result, steps in cases.items()
    })
    Bench(*options).expect_results(list(cases))

    for result, steps in cases.items():
        expected = []
        for number, (_, message, _, reply, *further) in enumerate(steps, 1):
            expected += [f"{number} > {message}", f"{number} < {reply}", *further]
        expect_equal(log_of(names[result]).splitlines(), expected + [result])
