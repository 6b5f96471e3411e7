#!/usr/bin/env python3
"""Tests what becomes of a test's helpers, which are the processes that it leaves running."""
import os
import signal
import time
from itertools import product
from pathlib import Path

from harness import Bench, errors_of, is_gone, write_hub, write_tests

write_hub(ports=1)

BASH = "#!/usr/bin/env bash\n"
STALLED = "message 1 (reset port=9) was stalled: the hub has no such port"

write_tests({
    "a_sends": BASH + r"exec > >(tee /dev/null); printf '\3\0\1\11'",
    "b_logs": BASH + "exec 2> >(tee /dev/null >&2); echo why >&2; exit 1",
    "c_sends_later": r"(sleep 0.1; printf '\1\0\0'; echo done >&2; exit 3) & exit 0",
})
Bench().expect_results(
    [f"FAIL a_sends: {STALLED}", "FAIL b_logs: it exited with code 1", "PASS c_sends_later (1 message)"],
)
assert errors_of("b_logs") == "why\n" and errors_of("c_sends_later") == "done\n"

# A helper that stays is killed after half a second, or at the time limit if that comes first.
write_tests({"a": "sleep 60 & echo $! > helper.pid; exit 0"})
began = time.monotonic()
Bench().expect_results(["PASS a (0 messages)"])
assert 0.5 <= time.monotonic() - began < 5 and is_gone("helper.pid")

write_tests({"a": "sleep 60 & exit 0"})
Bench("--timeout", "200ms").expect_results(["FAIL a: it timed out"])

# However a helper was started and however its test ended, what it does afterward is the test's, and
# its exit code isn't. Each of these waits for the test's end of a pipe to close.
launchers = {
    "child": 'sh -c "$helper" &',
    "orphan": '(sh -c "$helper" &)',
    "session": 'setsid sh -c "$helper" &',
    "relayed": 'sh -c "$helper" | cat | cat &',
}
endings = {
    "passes": ("exit 0", []),
    "fails": ("exit 4", ["it exited with code 4"]),
    "crashes": ("kill -KILL $$", ["it crashed with SIGKILL"]),
}
deeds = {
    "asks": (r'printf "\1\0\0"; head -c 4 <&4 | wc -c >&2', [], "4\n"),
    "breaks": (r'printf "\3\0\1\11"; echo oops >&2', [STALLED], "oops\n"),
    "stays": (r'printf "\1\0\0"; echo still here >&2; sleep 60', [], "still here\n"),
}
tests, lines, errors = {}, {}, {}
for (how, launcher), (end, ending), (what, deed) in product(
    launchers.items(), endings.items(), deeds.items()
):
    name = f"{how}_{end}_{what}"
    tests[name] = f"""mkfifo {name}; exec 4<&0
        helper='read _ < {name}; {deed[0]}; exit 3'
        {launcher}
        exec 3> {name}; {ending[0]}"""
    problems = "; ".join(deed[1] + ending[1])
    lines[name] = f"FAIL {name}: {problems}" if problems else f"PASS {name} (1 message)"
    errors[name] = deed[2]

write_tests(tests)
Bench("-j", "2").expect_results([lines[name] for name in sorted(tests)])
for name in tests:
    assert errors_of(name) == errors[name], f"{name} logged {errors_of(name)!r}"

# A signal to the bench doesn't wait for a helper, even one that has left its test's group.
helper = "echo $$ > new; mv new last.pid; read _ < signaled; sleep 0.4; touch outlived"
os.mkfifo("signaled")
write_tests({"a": f"setsid sh -c '{helper}' & sleep 60"})
bench = Bench()
with open("signaled", "w"):
    bench.terminate()
bench.expect_results(["FAIL a: it was interrupted"], ended_by=signal.SIGTERM, seconds=60)
assert is_gone("last.pid") and not Path("outlived").exists()

# If a test kills its parent, its helper outlives it and keeps its output open. The run doesn't wait.
write_tests({"a": "setsid sleep 8 & echo $! > survivor.pid; sleep 0.1; kill -KILL $PPID"})
began = time.monotonic()
Bench().expect_results(["FAIL a: it crashed with SIGKILL"])
assert time.monotonic() - began < 5 and not is_gone("survivor.pid")
os.kill(int(Path("survivor.pid").read_text()), signal.SIGKILL)
