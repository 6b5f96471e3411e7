#!/usr/bin/env python3
"""Tests what the files in the folder of transcripts hold."""
from pathlib import Path

from harness import Bench, errors_of, expect_equal, write_hub, write_tests

write_hub(ports=1)

# All that a test logs is kept, even if it opens standard error again by name.
write_tests({"a": "echo one >&2; echo two > /dev/stderr; echo three >&2"})
Bench().expect_results(["PASS a (0 messages)"])
expect_equal(errors_of("a"), "one\ntwo\nthree\n")

# So is what it logs after a malformed message, which is when its author needs it most.
write_tests({"a": r'printf "\377\000\000"; cat > /dev/null; echo "no reply" >&2'})
Bench().expect_results(["FAIL a: message 1 (starting ff0000) has an unknown code"])
expect_equal(errors_of("a"), "no reply\n")

# The last run's files are all emptied before the first test starts.
for extension in ["log", "stderr"]:
    Path(f"transcripts/b.{extension}").write_text("stale\n")
write_tests({"a": "test ! -s transcripts/b.log && test ! -s transcripts/b.stderr", "b": "exit 0"})
Bench("-j", "1").expect_results(["PASS a (0 messages)", "PASS b (0 messages)"])
