# Reviews
The four bugs below have since been fixed, and so has the loss of what a test sends through a helper.

## 2027-01-07, second review, of 5e00201
This looked where the review below didn't, and found three bugs. That review's bug is still open too.
Times are from a machine with 4 CPUs and an ext4 disk.

### Bug 1: the last run's transcripts change this run's verdicts, and a late test passes
One test logs in a loop until it times out, which leaves an 11 GB NAME.stderr. Its author mends it,
and runs the folder again:

    mkdir t; echo '{"ports": 1, "devices": []}' > hub.json
    add() { printf '#!/bin/sh\n%s\n' "$2" > "t/$1"; chmod +x "t/$1"; }
    add a_late 'sleep 11'
    for name in b c d; do add $name 'sleep 9'; done
    add e_loops 'exec yes retrying >&2'
    hubbench t -d hub.json -j 4
    add e_loops 'exit 0'
    hubbench t -d hub.json -j 4

**The right answer** to the second run is `FAIL a_late: it timed out` and exit code 1, since that test
takes 11 s and has 10. SPEC.md and rule 5 make a timeout a failure. NOTES.md lets a late test pass
only if the bench was suspended, and it wasn't.

**The program** printed `PASS a_late (0 messages)` and `5 passed, 0 failed`, and exited with 0, in 3
tries of 3. The first run fails `a_late`, and so does a third, with nothing changed.

It fails good tests too. In a new folder, with the same hub.json and `add`:

    add a_late 'sleep 1.5'
    add b_good 'sleep 0.1; printf "\1\0\0"; head -c 4 > /dev/null'
    add c_loops 'exec yes retrying >&2'
    hubbench t -d hub.json -j 4
    add c_loops 'exit 0'
    hubbench t -d hub.json -j 4 --timeout 1s

The second run printed `PASS a_late` and `FAIL b_good: it timed out`, in 3 tries of 3. Both are wrong,
and both are right if it's run once more.

### Bug 2: a good test times out because its neighbors log heavily
It looks like the bug below, but needs only four tests, which all start at once. Take `long` and
hub.json from that recipe, leave out the short tests, and use `add` from above:

    for n in 1 2 3; do add noisy$n 'exec yes retrying >&2'; done
    hubbench t -d hub.json -j 4 --timeout 3s

**The right answer** is `PASS long (20,000 messages)`, with only the other three timed out. `long`
breaks no rule, and takes 0.6 s alone.

**The program** printed `FAIL long: it timed out`, in 3 runs of 3, having answered 8,307 to 9,783 of
its messages. It passes with `-j 1`. The machine isn't just busy: `long` still takes 0.6 s while a
second bench runs the three noisy tests. With the default limit of 10 s, a test of 40,000 messages
fails in the same way, and takes 1 s alone.

### Bug 3 (small): a test whose output ends in a truncated message is left to time out

    add cut 'printf "\5\0\2\1"; exec >&-; cat > /dev/null'
    hubbench t -d hub.json

**The right answer** is `FAIL cut: message 1 (starting 050002) is truncated`, at once. The test has
closed its output, so the rest can't come, and README.md says that the hub closes a test's input after
a truncated message. It does so for `\5\0\1\1`, whose header gives too small a size.

**The program** left the input open for all 10 s, and added `; it timed out` to that line.

### For the owner to decide
Each of these was seen. An owner could have wanted them, but they could hurt.
- **A failing test passes if it's run through `setsid`.** A script with
  `exec setsid sh -c 'sleep 0.1; exit 3'` exits with 3 when another script runs it, but gets
  `PASS a (0 messages)`. The bench makes each test lead a process group, so `setsid` forks and returns
  0. For the same reason, a C test's `setsid()` fails. Neither README.md nor NOTES.md mentions the group.
- **A driver that never recovers from an unplug can pass.** After `unplug` and `plug`, a `set_address`
  with no reset, a `configure` and a read of the old address are all stalled and excused. The excuse
  lasts as long as the driver never asks for a status or the changes, and never resets the port.
- **Stopping a run erases the transcripts of tests that it never reached.** After Ctrl-C, or under
  `| head -1`, the last run's record of a failure is replaced by "it wasn't run".
- **A test that sends a batch before it reads is blamed for a truncated message.** 200 pairs of a
  1,024-byte write and a read get `message 381 (starting 110402) is truncated; it timed out`, and 150
  pairs pass. Nothing says that unread replies blocked it, or how many are too many.
- **Transcripts can vanish from a run that passes.** If one test removes the folder `transcripts`, the
  tests that were running pass with no transcript and no warning.
- **Tests can go unrun in a run that passes.** One in a subfolder gets no warning. A big-endian ELF
  program with no execute bit is skipped with the warning, though rule 8 covers any ELF program.

### Tried, and found right
- 12,000 generated C tests, twice each, at `-j` 16 to 300, with short limits and with SIGTERM at random
  times. They resized or closed their pipes, left replies unread, left children, and ended badly. Each
  got one result, and no message or logged byte was lost.
- What a test inherits: odd variables, limits, umask, CPUs, open files, and ignored or blocked signals.
- Tests with orphans, threads that outlive `main`, job control, 2,000 children, a sanitizer or valgrind.
- A real terminal, and tests that use it. SIGKILL, SIGQUIT and other signals, then a new run at once.
- 901 odd file names, with every byte that's allowed. Folders named through links, `..` and `/./`, odd
  values for each option, and a file of descriptors from a pipe that takes 70 s.
- Links and named pipes among the transcripts, a limit on file size, output that doesn't block, and
  5,000 skipped files. 40,000 tests take 47 s, and 5,000 take 6 s.

Not tried: anything that needs a user other than root, a container or a network file system.

## 2027-01-07, of 43ece04
One bug was found. Times are from a machine with 4 CPUs.

### Bug: a good test times out because short tests run beside it
The input, with every option at its default:

    mkdir t; echo '{"ports": 1, "devices": []}' > hub.json
    cat > t/long <<'END'
    #!/usr/bin/env python3
    import os
    for _ in range(20000): os.write(1, b"\1\0\0"); os.read(0, 4)
    END
    chmod +x t/long
    for n in $(seq 10000); do ln -s /bin/true t/quick$n; done
    hubbench t -d hub.json

**The right answer** is `PASS long (20,000 messages)` and exit code 0. The test breaks no rule, and
takes 0.7 s of its 10 s when it's alone. Each test has a hub of its own, and nothing in README.md or
NOTES.md lets its neighbors decide its result.

**The program** printed `FAIL long: it timed out` and `10000 passed, 1 failed`, in 3 runs of 3. In
10 s it had answered only 1,577 to 2,779 of the messages. The same folder passes with `-j 1`. The
machine isn't just busy: `long` passes in 0.8 s while a second bench runs the same short tests.

Smaller folders do it too, with a shorter limit or a larger file of descriptors:

| Messages in `long` | Short tests | Limit | File of descriptors | Alone | Answered before it timed out |
|-|-|-|-|-|-|
| 2,000 | 2,000 | 1s | as above | 0.3 s | 162 |
| 2,000 | 2,000 | 10s | 8 MB: 127 devices, 2 configurations each, of 16 full endpoints | 0.3 s | 842 |
| 500 | 400 | 10s | 136 MB: 255 devices, 255 full configuration descriptors each | 0.3 s | 127 |

### For the owner to decide
Each of these was seen. They follow from README.md or NOTES.md, or come with a warning, but could hurt.
- **What a test sends through a helper can be lost, and the test can pass.** A bash test with
  `exec > >(tee wire.bin); printf '\3\0\1\11'` resets a port that the hub lacks, and gets
  `PASS a (0 messages)`, since `tee` is killed as the test exits. In the same way,
  `exec 2> >(tee err.txt >&2); echo why >&2; exit 1` leaves NAME.stderr empty.
- **A late test passes if the bench was suspended.** Tests that sleep for 3 s all passed under
  `--timeout 1s`, with the bench stopped meanwhile.
- **One runaway test can fill the disk.** One that asks for a 1,024-byte descriptor in a loop wrote a
  transcript of 2.2 GB under `--timeout 2s`.
- **After a signal, results are dropped if they aren't read in 15 s,** as under a pager. With 5,000
  tests, SIGTERM and a reader that waited for 18 s, 2,335 lines came out, and no totals. Standard error
  said that the grace period ran out.
- **An old PASS can stay in the transcripts.** After SIGKILL, a test that hadn't started keeps the last
  run's NAME.log, and nothing in it says which run it's from.
- **Transcripts are rewritten in place.** So a failed run's that were kept by `cp -al` became those of
  the next run, which passed.
- **A script with no `#!` and no execute bit is skipped** with the warning, and the run exits with 0.
  So is one with a byte-order mark before its `#!`.
- **`"configured"` on a port above 127 is refused,** which is the open question in NOTES.md.

### Tried, and found right
- 4,000 generated tests (454,000 messages) through the built program, against a new model written from
  README.md. They had configured devices, unplugs, plugs, faults and up to 255 ports. Every reply byte,
  excuse, departure and verdict agreed.
- 48 files of descriptors, with odd numbers, types, hex, repeated keys, and cut or doubled text.
- Odd names of tests, bad interpreters, cut binaries, and tests that close their streams, signal their
  group or parent, or exit with 900 KB unread and a bad message at its end.
- Tests that are changed or removed during a run, linked folders, two runs at once, a bench inside a
  test, transcripts that can't be written, closed or full output, and Ctrl-C once and twice.

Not tried: anything that needs a user other than root.

### What's called proved
Two slips were made in a scratch copy. Each changes a verdict, and all 185 claims were still proved.
The program has neither, and README.md now says that these parts are only tested.
- A fault is stored with a request that isn't the one in `unmet`. A fault that did make a stall then
  fails its test with "never took effect".
- `Bench.handle_events` records a timeout as exit code 0. A test that timed out then passes.

That copy also threw away the replies that were waiting for room, and no claim noticed.
