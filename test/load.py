#!/usr/bin/env python3
"""Tests the built program, $PROGRAM, with many tests and with floods. It runs in an empty folder."""
import json
import os
import subprocess
import sys
from pathlib import Path

# The largest hub, with the largest descriptors.
devices = [{"port": port, "descriptor": "ab" * 1024, "configurations": []} for port in range(1, 256)]
Path("hub.json").write_text(json.dumps({"ports": 255, "devices": devices}))

PYTHON = f"""#!{sys.executable}
import os, sys, threading, time
def send(data):
    sys.stdout.buffer.write(data)
    sys.stdout.buffer.flush()
receive = sys.stdin.buffer.read
send(bytes([3, 0, 1, 1, 4, 0, 1, 1]))
assert receive(6) == bytes([0x80, 0, 0]) * 2
request, reply = bytes([6, 0, 2, 1, 0]), bytes([0x82, 4, 0]) + bytes([0xAB]) * 1024
"""


def run(folder, tests, *options):
    os.mkdir(folder)
    for name, source in tests.items():
        Path(folder, name).write_text(source)
        Path(folder, name).chmod(0o755)
    command = [os.environ["PROGRAM"], folder, "-d", "hub.json", *options]
    finished = subprocess.run(command, stdout=subprocess.PIPE, text=True, timeout=120)
    return finished.stdout.splitlines()


def expect_equal(actual, expected):
    assert actual == expected, f"expected {expected}, but got {actual}"


# A test that reads its replies late still gets every one.
late_reader = PYTHON + """
threading.Thread(target=send, args=[request * 20000]).start()
time.sleep(0.5)
assert receive(len(reply) * 20000) == reply * 20000
"""
# One that closes its input while replies are waiting isn't held up by them.
quitter = PYTHON + """
send(request * 1000)
time.sleep(0.5)
os.close(0)
send(bytes([1, 0, 0]) * 100000)
"""
expect_equal(
    run("late", {"quitter": quitter, "reader": late_reader}, "--timeout", "20s"),
    ["PASS quitter (101,002 messages)", "PASS reader (20,002 messages)", "2 passed, 0 failed"],
)

# One that reads no replies is answered only until there's no room for more. The rest of its messages
# are judged when it ends.
hoarder = PYTHON + """
send(request * 10000)
time.sleep(2)
assert open("transcripts/hoarder.log").read().count(">") < 5000
"""
expect_equal(
    run("unread", {"hoarder": hoarder}, "--timeout", "60s"),
    ["PASS hoarder (10,002 messages)", "1 passed, 0 failed"],
)

# A malformed message closes a test's input, but only after the replies that were owed before it.
# With so many counts, one of these tests sends it just as the room for its replies runs out.
garblers = {
    f"{count:03}": PYTHON + f"""
send(request * {count} + b"bad")
time.sleep(1)
assert receive() == reply * {count}
"""
    for count in range(15, 500, 16)
}
expect_equal(
    run("garblers", garblers, "-j", "32", "--timeout", "60s"),
    [f"FAIL {n}: message {int(n) + 3} (starting 626164) has an unknown code" for n in garblers]
    + [f"0 passed, {len(garblers)} failed"],
)

# All 127 addresses can be in use, here on the last ports, and then there's none for another device.
full_hub = PYTHON + """
ack, stall = bytes([0x80, 0, 0]), bytes([0x81, 0, 0])
for address, port in enumerate(range(129, 256), 1):
    send(bytes([3, 0, 1, port, 4, 0, 1, port, 5, 0, 2, port, address]))
    assert receive(9) == ack * 3
for address in range(256):
    send(bytes([0x20, 0, 0, 5, 0, 2, 1, address]))
    assert receive(6) == ack + stall
"""
expect_equal(run("full", {"hub": full_hub}), ["PASS hub (895 messages)", "1 passed, 0 failed"])

# Tests that flood the bench are held up or ignored, and don't starve the one beside them.
floods = {
    "deaf": PYTHON + "while True: send(request * 100)",
    "garbage": "#!/bin/sh\nexec yes",
    "polite": PYTHON + "for _ in range(200):\n  send(request)\n  assert receive(len(reply)) == reply",
    # By the time that its write ends, most of its messages have been answered and not just stored.
    "rapid": PYTHON + """
os.close(0)
send(bytes([1, 0, 0]) * 500000)
assert open("transcripts/rapid.log").read().count(">") > 250000
""",
}
expect_equal(
    run("floods", floods, "-j", "4", "--timeout", "10s"),
    [
        "FAIL deaf: it timed out",
        "FAIL garbage: message 1 (starting 790a79) has an unknown code; it timed out",
        "PASS polite (202 messages)",
        "PASS rapid (500,002 messages)",
        "2 passed, 2 failed",
    ],
)
assert os.path.getsize("transcripts/deaf.log") < 100 << 20

# All that a test logs is kept, however much there is, and even if the test is then killed.
logs = PYTHON + "sys.stderr.write('log' * 3000000)\nsys.stderr.flush()\n"
loggers = {"dies": logs + "os.kill(os.getpid(), 9)", "exits": logs, "hangs": logs + "time.sleep(60)"}
expect_equal(
    run("loggers", loggers, "--timeout", "5s"),
    [
        "FAIL dies: it crashed with SIGKILL",
        "PASS exits (2 messages)",
        "FAIL hangs: it timed out",
        "1 passed, 2 failed",
    ],
)
for name in loggers:
    assert Path("transcripts", f"{name}.stderr").read_text() == "log" * 3000000, name

# Each of many tests gets its own result.
many = {f"{n:04}": f"#!/bin/sh\nprintf '\\001\\000\\000'\nexit {n % 2}" for n in range(1000)}
lines = [
    f"FAIL {name}: it exited with code 1" if int(name) % 2 else f"PASS {name} (1 message)"
    for name in many
]
expect_equal(run("many", many, "-j", "64", "--timeout", "60s"), lines + ["500 passed, 500 failed"])
