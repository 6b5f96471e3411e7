#!/usr/bin/env python3
"""Holds up one part of the bench's work, and tests that the rest goes on."""
import fcntl
import os
import signal
from contextlib import contextmanager

from harness import Bench, write_hub, write_tests

write_hub(ports=1)


@contextmanager
def held(path):
    """Whoever opens the file waits until this ends."""
    signal.signal(signal.SIGIO, signal.SIG_IGN)
    with open(path, "w") as file:
        fcntl.fcntl(file, fcntl.F_SETLEASE, fcntl.F_WRLCK)
        yield


# While the bench is stuck on c's transcript, it answers a, prints its result, and passes a signal
# on to b. If it waited for c, then c would run and pass, once the system had ended the hold.
os.mkdir("transcripts")
write_tests({
    "a": r"sleep 0.5; printf '\1\0\0'; head -c 4 > /dev/null",
    "b": "sleep 100",
    "c": "exit 0",
})
with held("transcripts/c.stderr"):
    bench = Bench("-j", "3", "--timeout", "2m")
    bench.read_lines(1)
    bench.terminate()
    bench.read_lines(1)

bench.expect_results(
    ["PASS a (1 message)", "FAIL b: it was interrupted", "FAIL c: it wasn't run"],
    ended_by=signal.SIGTERM,
)

# The hubs go on answering while nobody reads the results, which here overfill the pipe.
names = [f"{number:0203}" for number in range(400)]
write_tests({
    **dict.fromkeys(names, "exit 0"),
    "last": r"printf '\1\0\0'; head -c 4 > /dev/null; touch answered",
})
bench = Bench()
bench.wait_until(lambda: os.path.exists("answered"), seconds=30)
bench.expect_results([f"PASS {name} (0 messages)" for name in names] + ["PASS last (1 message)"])
