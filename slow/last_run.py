"""Runs $PROGRAM where the last run left gigabytes of transcripts. See run.sh."""
import shutil
import subprocess

from harness import Bench, errors_of, write_hub, write_tests

write_hub(ports=1)
subprocess.run("mkdir transcripts; yes | head -c 3G > transcripts/c.stderr", shell=True, check=True)
write_tests({
    "a_late": "sleep 0.4",
    "b_good": r"sleep 0.05; printf '\1\0\0'; head -c 4 > /dev/null",
    "c": "exit 0",
})
Bench("-j", "4", "--timeout", "300ms").expect_results(
    ["FAIL a_late: it timed out", "PASS b_good (1 message)", "PASS c (0 messages)"],
)
assert errors_of("c") == ""

# A test logs in a loop until it times out, and its author mends it.
tests = {"a_late": "sleep 11", "b": "sleep 9", "c": "sleep 9", "d": "sleep 9"}
lines = ["FAIL a_late: it timed out"] + [f"PASS {name} (0 messages)" for name in "bcd"]
for source, line in [
    ("exec yes retrying >&2", "FAIL e_loops: it timed out"),
    ("exit 0", "PASS e_loops (0 messages)"),
]:
    write_tests({**tests, "e_loops": source})
    Bench("-j", "4").expect_results(lines + [line])

shutil.rmtree("transcripts")
