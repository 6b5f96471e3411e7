"""Runs $PROGRAM where the last run left gigabytes of transcripts. See run.sh."""
import shutil
import subprocess

from shell_tests import errors_of, expect_lines, start

subprocess.run("mkdir transcripts; yes | head -c 3G > transcripts/c.stderr", shell=True, check=True)
tests = {
    "a_late": "sleep 0.4",
    "b_good": r"sleep 0.05; printf '\1\0\0'; head -c 4 > /dev/null",
    "c": "exit 0",
}
expect_lines(
    start(tests, "-j", "4", "--timeout", "300ms"),
    ["FAIL a_late: it timed out", "PASS b_good (1 message)", "PASS c (0 messages)"],
)
assert errors_of("c") == ""

# A test logs in a loop until it times out, and its author mends it.
tests = {"a_late": "sleep 11", "b": "sleep 9", "c": "sleep 9", "d": "sleep 9"}
lines = ["FAIL a_late: it timed out"] + [f"PASS {name} (0 messages)" for name in "bcd"]
for source, line in [
    ("exec yes retrying >&2", "FAIL e_loops: it timed out"),
    ("exit 0", "PASS e_loops (0 messages)"),
]:
    expect_lines(start({**tests, "e_loops": source}, "-j", "4"), lines + [line])

shutil.rmtree("transcripts")
