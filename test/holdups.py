#!/usr/bin/env python3
"""Holds up the built program, $PROGRAM, in its work for one test. It runs in an empty folder."""
import fcntl
import os
import signal
from contextlib import contextmanager

from shell_tests import start


@contextmanager
def held(path):
    """Whoever opens the file waits until this ends."""
    signal.signal(signal.SIGIO, signal.SIG_IGN)
    with open(path, "w") as file:
        fcntl.fcntl(file, fcntl.F_SETLEASE, fcntl.F_WRLCK)
        yield


# While the bench is stuck on c's transcript, it answers a, prints its result, and passes a signal
# on to b. If it waited for c, then c would run and pass, once the system had ended the hold.
os.mkdir("transcripts")
tests = {
    "a": r"sleep 0.5; printf '\1\0\0'; head -c 4 > /dev/null",
    "b": "sleep 100",
    "c": "exit 0",
}
with held("transcripts/c.stderr"):
    bench = start(tests, "-j", "3", "--timeout", "2m")
    lines = [bench.stdout.readline()]
    bench.terminate()
    lines.append(bench.stdout.readline())

lines += bench.stdout.readlines()
assert lines == [
    "PASS a (1 message)\n",
    "FAIL b: it was interrupted\n",
    "FAIL c: it wasn't run\n",
    "1 passed, 2 failed\n",
], lines
assert bench.wait() == -signal.SIGTERM
