"""Runs $PROGRAM on a good test that needs quick replies, beside demanding ones. See run.sh."""
import shutil

from harness import PYTHON, Bench, write_hub, write_tests

write_hub(ports=1)

LONG = PYTHON + "import os\n" + r'for _ in range(20000): os.write(1, b"\1\0\0"); os.read(0, 4)'
LOGS = "exec yes retrying >&2"
FLOODS = PYTHON + "import os\n" + r'while True: os.write(1, b"\1\0\0" * 1000); os.read(0, 1 << 16)'


def expect_each_result(tests, *options):
    """`tests` maps each one's name to its source and its result."""
    write_tests({name: source for name, (source, _) in tests.items()})
    Bench(*options).expect_results([tests[name][1] for name in sorted(tests)])
    shutil.rmtree("transcripts")


def expect_long_to_pass(neighbors, *options):
    expect_each_result({**neighbors, "long": (LONG, "PASS long (20,000 messages)")}, *options)


def quick(count):
    return {f"quick{n}": ("exit 0", f"PASS quick{n} (0 messages)") for n in range(count)}


def endless(sources):
    return {f"noisy{n}": (source, f"FAIL noisy{n}: it timed out") for n, source in enumerate(sources)}


expect_long_to_pass(quick(10000), "-j", "4")
expect_long_to_pass(endless([LOGS] * 3), "-j", "4", "--timeout", "3s")
expect_long_to_pass(endless([FLOODS] * 3), "-j", "4", "--timeout", "3s")

# Mixtures of those, and the same among more tests than the machine has CPUs, which only sleep.
for sources in [[LOGS], [FLOODS], [LOGS, FLOODS]]:
    expect_long_to_pass({**endless(sources), **quick(3000)}, "-j", "4", "--timeout", "3s")

sleepers = {f"idle{n}": ("exec sleep 2", f"PASS idle{n} (0 messages)") for n in range(100)}
expect_long_to_pass({**sleepers, **endless([LOGS, FLOODS])}, "-j", "103", "--timeout", "3s")

# However many jobs there are, their starts don't crowd out the tests that are running.
for jobs in ["64", "1000"]:
    expect_long_to_pass(quick(10000), "-j", jobs, "--timeout", "3s")

expect_each_result(quick(3000), "-j", "255", "--timeout", "100ms")
