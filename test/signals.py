#!/usr/bin/env python3
"""Sends signals to the bench while tests run."""
import signal
import time
from pathlib import Path

from harness import Bench, expect_equal, is_gone, log_of, write_hub, write_tests

write_hub(ports=1, devices=[{"port": 1, "descriptor": "ab" * 1024, "configurations": []}])

# It reads no replies, so its last message is still in the pipe when the signal comes.
deaf = r"""
printf '\003\000\001\001\004\000\001\001'
printf '\006\000\002\001\000%.0s' $(seq 1000)
sleep 0.5
printf '\003\000\001\011'
sleep 60 & echo $! > sleeper.new; mv sleeper.new sleeper.pid; wait
"""
write_tests({"a": deaf, "b": "exit 0"})

# A signal ends the tests and what they started, and each still gets its result and transcript.
results = [
    "FAIL a: message 1003 (reset port=9) was stalled: the hub has no such port; it was interrupted",
    "FAIL b: it wasn't run",
]
for sent in [signal.SIGHUP, signal.SIGINT, signal.SIGTERM]:
    # Under nohup or in a shell's background, the bench would inherit a signal as ignored.
    signal.signal(sent, signal.SIG_DFL)
    sleeper = Path("sleeper.pid")
    sleeper.unlink(missing_ok=True)
    bench = Bench("-j", "1", "--timeout", "1m")
    bench.wait_until(sleeper.exists)
    bench.send_signal(sent)
    bench.expect_results(results, ended_by=sent, seconds=60)
    expect_equal(len(log_of("a").splitlines()), 2 * 1003 + 1)
    assert is_gone(sleeper), f"{sent.name} left a process"

# Whenever a signal comes in a busy run, no test is blamed for it, and each has its own transcript.
names = [f"{number:04}" for number in range(2000)]
write_tests(dict.fromkeys(names, ""))
for results_before in range(1, 20, 4):
    bench = Bench("-j", "8", "--timeout", "1m")
    bench.read_lines(results_before)
    bench.terminate()
    lines = bench.finish()
    expect_equal(len(lines), len(names) + 1)
    for name, line in zip(names, lines):
        assert line in [
            f"PASS {name} (0 messages)",
            f"FAIL {name}: it was interrupted",
            f"FAIL {name}: it wasn't run",
        ], f"it printed {line}"
        expect_equal(log_of(name), f"{line}\n")

# Tests with no execute bit need no process, but a signal is still noticed in a long row of them.
names = [f"{number:04}" for number in range(10000)]
write_tests(dict.fromkeys(names, ""), mode=0o644)
bench = Bench()
bench.read_lines(1)
bench.terminate()
reached = sum("no execute bit" in line for line in bench.finish())
assert 0 < reached < len(names), f"{reached} tests had their turn before the signal was noticed"
bench.expect_results(
    [f"FAIL {name}: it couldn't be started: it has no execute bit" for name in names[:reached]]
    + [f"FAIL {name}: it wasn't run" for name in names[reached:]],
    ended_by=signal.SIGTERM,
)

# A test that exits while the bench is suspended is judged by its exit code, though it's seen late.
write_tests({
    name: f"touch {name}.began; until test -e stopped; do sleep 0.02; done; exit {code}"
    for name, code in {"a": 0, "b": 3}.items()
})
bench = Bench("-j", "2", "--timeout", "4s")
bench.wait_until(lambda: Path("a.began").exists() and Path("b.began").exists())
bench.send_signal(signal.SIGSTOP)
Path("stopped").touch()
time.sleep(4.5)
bench.send_signal(signal.SIGCONT)
bench.expect_results(["PASS a (0 messages)", "FAIL b: it exited with code 3"])
