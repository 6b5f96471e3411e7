#!/usr/bin/env python3
"""Tests which files in a folder are started as tests, and what they're started with."""
import os
import shutil
import subprocess
from pathlib import Path

from harness import Bench, expect_equal, write_hub, write_tests

write_hub(ports=1)


def expect_skipped(bench, names):
    warnings = [f"hubbench: skipping {name}, which isn't an executable file\n" for name in names]
    expect_equal(bench.warnings.decode(), "".join(warnings))


# A test gets no arguments, and has the bench's working folder and environment.
write_tests({"a": 'test $# = 0 && test -e hub.json && test "$DRIVER_MODE" = strict'})
Bench(env={**os.environ, "DRIVER_MODE": "strict"}).expect_results(["PASS a (0 messages)"])

# Links and odd names. A test called "false" mustn't be looked up in PATH.
write_tests({"real": "exit 0"})
os.rename("tests", "elsewhere")
write_tests(dict.fromkeys(["-a b", "false", os.fsdecode(b"latin\xe9")], "exit 0"))
os.symlink("../elsewhere/real", "tests/linked")
os.symlink("../elsewhere", "tests/to_folder")
os.symlink("../hub.json", "tests/to_data")
os.symlink("nowhere", "tests/unbuilt")
os.mkfifo("tests/pipe")
Path("tests/empty").touch()
bench = Bench(tests=".", hub="../hub.json", cwd="tests", stderr=subprocess.PIPE)
bench.expect_results([
    "PASS -a b (0 messages)",
    "PASS false (0 messages)",
    "PASS latin\N{REPLACEMENT CHARACTER} (0 messages)",
    "PASS linked (0 messages)",
    "FAIL unbuilt: it couldn't be started: no such file or folder",
])
expect_skipped(bench, ["empty", "pipe", "to_data"])

# A binary that only its owner may run is a test like any other.
write_tests({"fails": "exit 1"}, mode=0o700)
Bench().expect_results(["FAIL fails: it exited with code 1"])

# Programs with no execute bit fail without running, and keep their modes. Only the start of a file
# is read: the huge ones are a terabyte each, though they take up no room.
write_tests({"script": "touch ran", "huge_script": "touch ran"}, mode=0o644)
shutil.copyfile("/bin/sh", "tests/compiled")
os.symlink("script", "tests/linked")
os.symlink("/dev/zero", "tests/device")
Path("tests/huge_data").touch()
for name in ["huge_script", "huge_data"]:
    os.truncate(f"tests/{name}", 1 << 40)
bench = Bench(stderr=subprocess.PIPE)
bench.expect_results([
    f"FAIL {name}: it couldn't be started: it has no execute bit"
    for name in ["compiled", "huge_script", "linked", "script"]
])
expect_skipped(bench, ["device", "huge_data"])
assert not Path("ran").exists()
expect_equal(os.stat("tests/script").st_mode & 0o7777, 0o644)
