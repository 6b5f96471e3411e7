"""Runs the built program, $PROGRAM, on tests that send given messages and check each reply."""
import os
import subprocess
import sys
from pathlib import Path

SOURCE = """#!{python}
import sys
for message, reply in {exchanges}:
    sys.stdout.buffer.write(bytes.fromhex(message))
    sys.stdout.buffer.flush()
    assert sys.stdin.buffer.read(len(reply) // 2).hex() == reply
"""


def name_in(line):
    return line.split()[1].rstrip(":")


def add_test(folder, name, exchanges):
    test = Path(folder, name)
    test.parent.mkdir(exist_ok=True)
    test.write_text(SOURCE.format(python=sys.executable, exchanges=exchanges))
    test.chmod(0o755)


def run(folder, devices, jobs=4):
    command = [os.environ["PROGRAM"], folder, "-d", devices, "-j", str(jobs), "--timeout", "60s"]
    return subprocess.run(command, stdout=subprocess.PIPE, text=True, timeout=120).stdout.splitlines()


def expect_equal(actual, expected):
    assert actual == expected, f"expected {expected}, but got {actual}"


def check_cases(cases, summary, jobs=4):
    """Runs the cases together on hub.json, and checks their results and their transcripts.

    `cases` maps a test's result to its steps. A step has a message's bytes and how it's shown, the
    same for its reply, and any further lines.
    """
    for line, steps in cases.items():
        add_test("cases", name_in(line), [(step[0], step[2]) for step in steps])
    expect_equal(run("cases", "hub.json", jobs), [*cases, summary])

    for line, steps in cases.items():
        expected = []
        for number, (_, message, _, reply, *further) in enumerate(steps, 1):
            expected += [f"{number} > {message}", f"{number} < {reply}", *further]
        transcript = Path("transcripts", f"{name_in(line)}.log").read_text()
        expect_equal(transcript.splitlines(), expected + [line])
