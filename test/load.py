#!/usr/bin/env python3
"""Tests the bench with many tests, and with floods."""
import os

from harness import PYTHON, Bench, errors_of, write_hub, write_tests

# The largest hub, with the largest descriptors.
devices = [{"port": port, "descriptor": "ab" * 1024, "configurations": []} for port in range(1, 256)]
write_hub(ports=255, devices=devices)

# The tests in Python begin by resetting port 1, which takes two messages.
PRELUDE = PYTHON + """import os, sys, threading, time
def send(data):
    sys.stdout.buffer.write(data)
    sys.stdout.buffer.flush()
receive = sys.stdin.buffer.read
send(bytes([3, 0, 1, 1, 4, 0, 1, 1]))
assert receive(6) == bytes([0x80, 0, 0]) * 2
request, reply = bytes([6, 0, 2, 1, 0]), bytes([0x82, 4, 0]) + bytes([0xAB]) * 1024
"""

# A test that reads its replies late still gets every one.
late_reader = PRELUDE + """
threading.Thread(target=send, args=[request * 20000]).start()
time.sleep(0.5)
assert receive(len(reply) * 20000) == reply * 20000
"""
# One that closes its input while replies are waiting isn't held up by them.
quitter = PRELUDE + """
send(request * 1000)
time.sleep(0.5)
os.close(0)
send(bytes([1, 0, 0]) * 100000)
"""
write_tests({"quitter": quitter, "reader": late_reader})
Bench("--timeout", "20s").expect_results(
    ["PASS quitter (101,002 messages)", "PASS reader (20,002 messages)"],
)

# One that reads no replies is answered only until there's no room for more. The rest of its messages
# are judged when it ends.
hoarder = PRELUDE + """
send(request * 10000)
time.sleep(2)
assert open("transcripts/hoarder.log").read().count(">") < 5000
"""
write_tests({"hoarder": hoarder})
Bench("--timeout", "60s").expect_results(["PASS hoarder (10,002 messages)"])

# A malformed message closes a test's input, but only after the replies that were owed before it.
# With so many counts, one of these tests sends it just as the room for its replies runs out.
garblers = {
    f"{count:03}": PRELUDE + f"""
send(request * {count} + b"bad")
time.sleep(1)
assert receive() == reply * {count}
"""
    for count in range(15, 500, 16)
}
write_tests(garblers)
Bench("-j", "32", "--timeout", "60s").expect_results(
    [f"FAIL {n}: message {int(n) + 3} (starting 626164) has an unknown code" for n in garblers],
)

# All 127 addresses can be in use, here on the last ports, and then there's none for another device.
full_hub = PRELUDE + """
ack, stall = bytes([0x80, 0, 0]), bytes([0x81, 0, 0])
for address, port in enumerate(range(129, 256), 1):
    send(bytes([3, 0, 1, port, 4, 0, 1, port, 5, 0, 2, port, address]))
    assert receive(9) == ack * 3
for address in range(256):
    send(bytes([0x20, 0, 0, 5, 0, 2, 1, address]))
    assert receive(6) == ack + stall
"""
write_tests({"hub": full_hub})
Bench().expect_results(["PASS hub (895 messages)"])

# Tests that flood the bench are held up or ignored, and don't starve the one beside them.
floods = {
    "deaf": PRELUDE + "while True: send(request * 100)",
    "garbage": "exec yes",
    "polite": PRELUDE + "for _ in range(200):\n  send(request)\n  assert receive(len(reply)) == reply",
    # By the time that its write ends, most of its messages have been answered and not just stored.
    "rapid": PRELUDE + """
os.close(0)
send(bytes([1, 0, 0]) * 500000)
assert open("transcripts/rapid.log").read().count(">") > 250000
""",
}
write_tests(floods)
Bench("-j", "4", "--timeout", "10s").expect_results([
    "FAIL deaf: it timed out",
    "FAIL garbage: message 1 (starting 790a79) has an unknown code; it timed out",
    "PASS polite (202 messages)",
    "PASS rapid (500,002 messages)",
])
assert os.path.getsize("transcripts/deaf.log") < 100 << 20

# All that a test logs is kept, however much there is, and even if the test is then killed.
logs = PRELUDE + "sys.stderr.write('log' * 3000000)\nsys.stderr.flush()\n"
loggers = {"dies": logs + "os.kill(os.getpid(), 9)", "exits": logs, "hangs": logs + "time.sleep(60)"}
write_tests(loggers)
Bench("--timeout", "5s").expect_results(
    ["FAIL dies: it crashed with SIGKILL", "PASS exits (2 messages)", "FAIL hangs: it timed out"],
)
for name in loggers:
    assert errors_of(name) == "log" * 3000000, name

# Each of many tests gets its own result.
many = {f"{n:04}": f"printf '\\001\\000\\000'\nexit {n % 2}" for n in range(1000)}
lines = [
    f"FAIL {name}: it exited with code 1" if int(name) % 2 else f"PASS {name} (1 message)"
    for name in many
]
write_tests(many)
Bench("-j", "64", "--timeout", "60s").expect_results(lines)
