# Reviews

## 2027-01-07, of 43ece04
One bug was found. Times are from a machine with 4 CPUs.

### Bug: a good test times out because short tests run beside it
The input, with every option at its default:

    mkdir t; echo '{"ports": 1, "devices": []}' > hub.json
    cat > t/long <<'END'
    #!/usr/bin/env python3
    import os
    for _ in range(20000): os.write(1, b"\1\0\0"); os.read(0, 4)
    END
    chmod +x t/long
    for n in $(seq 10000); do ln -s /bin/true t/quick$n; done
    hubbench t -d hub.json

**The right answer** is `PASS long (20,000 messages)` and exit code 0. The test breaks no rule, and
takes 0.7 s of its 10 s when it's alone. Each test has a hub of its own, and nothing in README.md or
NOTES.md lets its neighbors decide its result.

**The program** printed `FAIL long: it timed out` and `10000 passed, 1 failed`, in 3 runs of 3. In
10 s it had answered only 1,577 to 2,779 of the messages. The same folder passes with `-j 1`. The
machine isn't just busy: `long` passes in 0.8 s while a second bench runs the same short tests.

Smaller folders do it too, with a shorter limit or a larger file of descriptors:

| Messages in `long` | Short tests | Limit | File of descriptors | Alone | Answered before it timed out |
|-|-|-|-|-|-|
| 2,000 | 2,000 | 1s | as above | 0.3 s | 162 |
| 2,000 | 2,000 | 10s | 8 MB: 127 devices, 2 configurations each, of 16 full endpoints | 0.3 s | 842 |
| 500 | 400 | 10s | 136 MB: 255 devices, 255 full configuration descriptors each | 0.3 s | 127 |

### For the owner to decide
Each of these was seen. They follow from README.md or NOTES.md, or come with a warning, but could hurt.
- **What a test sends through a helper can be lost, and the test can pass.** A bash test with
  `exec > >(tee wire.bin); printf '\3\0\1\11'` resets a port that the hub lacks, and gets
  `PASS a (0 messages)`, since `tee` is killed as the test exits. In the same way,
  `exec 2> >(tee err.txt >&2); echo why >&2; exit 1` leaves NAME.stderr empty.
- **A late test passes if the bench was suspended.** Tests that sleep for 3 s all passed under
  `--timeout 1s`, with the bench stopped meanwhile.
- **One runaway test can fill the disk.** One that asks for a 1,024-byte descriptor in a loop wrote a
  transcript of 2.2 GB under `--timeout 2s`.
- **After a signal, results are dropped if they aren't read in 15 s,** as under a pager. With 5,000
  tests, SIGTERM and a reader that waited for 18 s, 2,335 lines came out, and no totals. Standard error
  said that the grace period ran out.
- **An old PASS can stay in the transcripts.** After SIGKILL, a test that hadn't started keeps the last
  run's NAME.log, and nothing in it says which run it's from.
- **Transcripts are rewritten in place.** So a failed run's that were kept by `cp -al` became those of
  the next run, which passed.
- **A script with no `#!` and no execute bit is skipped** with the warning, and the run exits with 0.
  So is one with a byte-order mark before its `#!`.
- **`"configured"` on a port above 127 is refused,** which is the open question in NOTES.md.

### Tried, and found right
- 4,000 generated tests (454,000 messages) through the built program, against a new model written from
  README.md. They had configured devices, unplugs, plugs, faults and up to 255 ports. Every reply byte,
  excuse, departure and verdict agreed.
- 48 files of descriptors, with odd numbers, types, hex, repeated keys, and cut or doubled text.
- Odd names of tests, bad interpreters, cut binaries, and tests that close their streams, signal their
  group or parent, or exit with 900 KB unread and a bad message at its end.
- Tests that are changed or removed during a run, linked folders, two runs at once, a bench inside a
  test, transcripts that can't be written, closed or full output, and Ctrl-C once and twice.

Not tried: anything that needs a user other than root.

### What's called proved
Two slips were made in a scratch copy. Each changes a verdict, and all 185 claims were still proved.
The program has neither, and README.md now says that these parts are only tested.
- A fault is stored with a request that isn't the one in `unmet`. A fault that did make a stall then
  fails its test with "never took effect".
- `Bench.handle_events` records a timeout as exit code 0. A test that timed out then passes.

That copy also threw away the replies that were waiting for room, and no claim noticed.
