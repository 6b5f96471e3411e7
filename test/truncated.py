#!/usr/bin/env python3
"""Tests what happens when a test closes its output, which may be partway through a message."""
from itertools import product
from pathlib import Path

from harness import Bench, errors_of, write_hub, write_tests

write_hub(ports=1)

# An output that ends in part of a message closes the input. One that ends after whole ones doesn't.
write_tests({
    "cut": r"printf '\5\0\2\1'; exec >&-; cat > /dev/null",
    "cut2": r"printf '\1\0\0\5'; exec >&-; wc -c >&2",
    "whole": r"printf '\1\0\0'; exec >&-; cat > /dev/null",
})
Bench("--timeout", "3s").expect_results([
    "FAIL cut: message 1 (starting 050002) is truncated",
    "FAIL cut2: message 2 (starting 05) is truncated",
    "FAIL whole: it timed out",
])
assert errors_of("cut2") == "4\n"

# Wherever the output ends, the test gets each reply that it's owed. Its input then ends just if a
# message was cut. 20,000 replies are more than a pipe holds, so some are still waiting by then.
messages = ["010000", "03000109", "0500020109", "1100040101aabb"]
parts = [""] + [message[:size] for message in messages for size in range(2, len(message), 2)]
tests, lines, errors = {}, [], {}
for count, part in product([0, 1, 20000], sorted(set(parts))):
    name = f"{len(tests):02}"
    Path(f"{name}.sent").write_bytes(bytes.fromhex("010000" * count + part))
    tests[name] = f"cat {name}.sent; exec >&-; sleep 0.1; "
    if part:
        tests[name] += "wc -c >&2"
        lines.append(f"FAIL {name}: message {count + 1} (starting {part[:6]}) is truncated")
        errors[name] = f"{4 * count}\n"
    else:
        tests[name] += f"head -c {4 * count} | wc -c >&2; timeout 0.5 cat > /dev/null; echo $? >&2"
        lines.append(f"PASS {name} ({count:,} message{'s' * (count != 1)})")
        errors[name] = f"{4 * count}\n124\n"

# A pause in the middle of a message isn't its end, and nor is a test's exit while a helper goes on.
tests["paused"] = r"printf '\1\0'; sleep 0.7; printf '\0'; head -c 4 | wc -c >&2"
tests["shared"] = r"exec 3<&0; printf '\1\0'; (sleep 0.1; printf '\0'; head -c 4 <&3 | wc -c >&2) &"
for name in ["paused", "shared"]:
    lines.append(f"PASS {name} (1 message)")
    errors[name] = "4\n"

write_tests(tests)
Bench("-j", "4").expect_results(lines)
for name in tests:
    assert errors_of(name) == errors[name], f"{name} logged {errors_of(name)!r}"
