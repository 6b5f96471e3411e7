# hubbench
hubbench lets you test a host-side driver stack for a serial peripheral bus without any hardware. You
give it a folder of test programs, and a file that describes some devices. It runs the tests, many at
a time, and connects each one's standard input and output to an emulated hub of its own. It records
every message, and prints pass or fail for each test, with the first message that broke the bus's rules.

## Run the example
You need Linux, Stet to build the bench, and Python 3 for the example's tests. From this folder, run:

    stet build -o tmp/hubbench
    tmp/hubbench example/tests --devices example/devices.json

One of the tests has a bug for the bench to find, so it prints this and exits with 1:

    PASS enumerates (18 messages)
    PASS handles_stall (2 messages)
    PASS recovers (29 messages)
    FAIL skips_reset: message 2 (set_address port=1 address=5) was stalled: the port hasn't been reset
    3 passed, 1 failed

## Write a first test
A test is an executable file in any language. It writes messages to standard output, and reads one
reply to each from standard input. Anything that it wants to log goes to standard error.

Messages and replies have the same form: a code of one byte, the body's size in two bytes (big-endian),
and the body. So `05 00 02 01 09` is the message 05, `set_address`, and gives the device on port 1 the
address 9. The hub replies `80 00 00` if it accepts that. If it can't carry a message out, it refuses
with `81 00 00`, which is called a *stall*.

A device has to be reset before it can get an address, and configured before it can be read. This test
takes the example's first device through those steps, and then reads from it:

    mkdir -p tmp/tests
    cat > tmp/tests/first <<'END'
    #!/usr/bin/env python3
    import sys

    def send(message):
        sys.stdout.buffer.write(bytes.fromhex(message))
        sys.stdout.buffer.flush()
        header = sys.stdin.buffer.read(3)
        return sys.stdin.buffer.read(header[1] * 256 + header[2])

    send("03 0001 01")     # Reset port 1.
    send("04 0001 01")     # End that reset.
    send("05 0002 01 09")  # Give the device on port 1 the address 9.
    send("07 0002 01 01")  # Choose its first configuration.
    assert send("10 0002 09 01") == bytes([0x00, 0x15])  # Read endpoint 1 of address 9.
    END
    chmod +x tmp/tests/first
    tmp/hubbench tmp/tests --devices example/devices.json

The bench prints this, and leaves each message and its reply in transcripts/first.log:

    PASS first (5 messages)
    1 passed, 0 failed

A test passes if it exits with 0 in time and none of its messages broke a rule, even if it sent none. A
stall breaks a rule unless the test said that it expected one, so this test would fail without its reset.

## Run your own tests
The command is `hubbench FOLDER --devices FILE`, and each executable file directly in the folder is a
test. Tests get no arguments. They run in the bench's working folder, with your rights, and aren't
sandboxed. They get its environment, apart from variables whose names begin with STET_.

| Option | Meaning | Default |
|-|-|-|
| `-d`, `--devices FILE` | The file of descriptors | required |
| `-j`, `--jobs N` | How many tests run at once | one for each CPU |
| `--timeout DURATION` | Each test's time limit, such as `500ms` or `2m` | `10s` |
| `--transcripts FOLDER` | Where NAME.log (its messages) and NAME.stderr go for each test | `transcripts` |

The bench exits with 0 if all passed, 1 if any failed, and 2 if it couldn't begin or couldn't print.

## Messages
Codes are in hex. Each field is one byte, except for a payload, which has 0 to 1,024. Ports, devices
and configurations are numbered from 1. An address is from 1 to 127, and has to be unused on that hub.

| Code | Message | Body | The device must be | Effect | Reply |
|-|-|-|-|-|-|
| 01 | count_ports | | | | ports |
| 02 | get_status | port | | | status |
| 03 | reset | port | in any state | It's in reset, and has no address | ack |
| 04 | end_reset | port | reset | It's in default | ack |
| 05 | set_address | port, address | default | It's addressed | ack |
| 06 | get_descriptor | port, index | default or later | Index 0 is the device's, and N is configuration N's | data |
| 07 | configure | port, configuration | addressed or later | It's configured, with its endpoints as the file has them | ack |
| 08 | get_changes | | | It lists the ports that gained or lost a device | data |
| 10 | read | address, endpoint | configured | | data |
| 11 | write | address, endpoint, payload | configured | Later reads return the payload | ack |
| 20 | expect_stall | | | The next message has to stall | ack |
| 21 | unplug | port, delay | in any state | It leaves, after the delay | ack |
| 22 | plug | port, device | unplugged | It's on the port, and attached | ack |
| 23 | fault | port, code, count | in any state | Its next messages with that code stall | ack |

| Code | Reply | Body |
|-|-|-|
| 80 | ack | |
| 81 | stall | |
| 82 | data | payload |
| 83 | ports | count |
| 84 | status | state (0 empty, 1 attached, 2 reset, 3 default, 4 addressed, 5 configured), address (0 if none) |

The hub stalls any message that it can't carry out. That fails the test, unless `expect_stall` came
just before or the stall is [excused](#unplugs-and-faults). An `expect_stall` fails the test if the
next message is accepted, or if there isn't one.

## The file of descriptors
This file says how many ports the hub has, and what devices are on them. It's JSON, as in
[example/devices.json](example/devices.json):

    {"ports": 4, "devices": [
      {"port": 1, "descriptor": "12 34 00 01", "configurations": [
        {"descriptor": "01", "endpoints": [{"number": 1, "data": "00 15", "writable": true}]}]}]}

A hub has 1 to 255 ports, and up to 255 devices, which are numbered in the file's order. One whose
`port` is missing or `null` begins unplugged. Descriptors and data are up to 1,024 bytes, which the hub
passes on without reading them. Each byte is two hex digits, and there may be spaces between bytes. An
endpoint is empty and read-only unless the file says otherwise.

A device with `"configured": N` begins every test as if it had just been enumerated. It's configured
with its configuration N, and its address is the number of its port. So with this file, a test's first
message may be a read from address 3:

    {"ports": 4, "devices": [
      {"port": 3, "configured": 1, "descriptor": "aa", "configurations": [
        {"descriptor": "01", "endpoints": [{"number": 1, "data": "11"}]}]}]}

This adds nothing to a transcript or to the count of messages, and from then on it's like any other
device. The first `get_changes` lists its port, a reset takes its address away, and if it leaves and is
plugged in again, it's attached. `"configured": null` is the same as none. The file is refused if the
device has no configuration N, has no `port`, or is on a port above 127, which can't be an address.

## Unplugs and faults
A test can set up trouble and then call its driver, as [example/tests/recovers](example/tests/recovers)
does.
- `get_changes` lists the ports that gained or lost a device since the last `get_changes`, ascending,
  one byte each. The first also lists those that began with one.
- `unplug` empties the port once `delay` more messages with codes below 20 have been answered,
  whatever their port or reply. 0 means at once. The device's address is freed, and its faults and
  written data are forgotten. It stalls if the port has no device, or already has an unplug waiting.
- `plug` puts an unplugged device on an empty port, and otherwise stalls. The device gets no address
  until it has been reset there.
- `fault` makes the hub stall the next `count` messages with that code for this port's device,
  counting only those that it would otherwise accept. Reads and writes are for the device that has
  their address. Such a stall leaves the device as it was, so a stalled reset isn't a reset. A fault
  replaces that device's last one with the same code, so count 0 clears it. It stalls if the port has
  no device, or the code isn't 03 to 07, 10 or 11.

A driver can't announce the stalls that follow. So these, and no others, are excused, and don't fail a
test with or without `expect_stall`:
- A stall that a fault made.
- After a device leaves, a stall of codes 03 to 07 for its port, or of a read or write to the address
  that it had. This lasts, even past a `plug`, until the driver could know: a `get_changes`, or a
  `get_status` or accepted `reset` for that port. The address also loses its excuse when it's given out
  again.

Trouble that never came fails a test. If it ends with no other broken rule, but an unplug is still
waiting, or an accepted fault with a count above 0 never made a stall, the earliest of those is named:

    FAIL NAME: message 3 (fault port=1 code=10 count=1) never took effect

A transcript marks each excused stall, and has a line for each device that leaves, after the reply
that it followed. If several leave together, lower ports come first.

    1 > fault port=1 code=03 count=1
    1 < ack
    2 > unplug port=1 delay=1
    2 < ack
    3 > reset port=1
    3 < stall: a fault was injected (excused)
    3 ! unplugged port=1

## Edge rules and limits
You can write most tests without these. [NOTES.md](NOTES.md) has the finer points.

### Malformed messages
A message that's truncated, is overlong or has an unknown code always fails the test. It gets no reply,
and the hub closes the test's input. That's also so as soon as a test's output ends partway through a
message. Otherwise the input stays open until the test has ended, even if it has closed its output.

### The time limit
The time limit is clock time from the test's start. A test doesn't wait while the bench works for the
others, or empties the last run's transcripts, but an overloaded machine can still slow it.

### Processes that a test leaves running
The processes that a test starts are its *helpers*. When it exits or crashes, they get up to half a
second to end, and what they write meanwhile counts as the test's. Its input and output haven't ended
while they hold them. Anything left is then killed, which doesn't fail the test. The time limit covers
this wait, and a timeout or a signal to the bench kills everything at once. A test that leaves nothing
running doesn't wait. A helper's exit code doesn't count, so `setsid` hides a failure unless it has
`--wait`.

### Files with no execute bit
So that a forgotten `chmod` can't hide a test, a regular file with no execute bit is a test too if:
- it begins with `#!`, or
- it's an ELF program: it begins with the bytes 7f 45 4c 46, and those at offsets 16 and 17 are 02 00
  or 03 00, or
- it can't be read.

Such a test is never run, and fails with `it couldn't be started: it has no execute bit`. Any other
file, such as a source, an object file or a core dump, is skipped with a warning. No rule can always
tell a test from data. This one takes helper scripts and shared libraries for tests, so keep them in
a subfolder, which the bench ignores.

### Running many tests at once
Each job takes a thread of the bench. So a tight limit on address space or on processes can stop a run
with no results, and a lower `--jobs` avoids that. For example, with 64 tests under `ulimit -v 1000000`,
`-j 64` stopped with "stopped: Memory" and exit code 102, while `-j 16` passed. With more than 255
tests at once, some share a thread, and so can slow each other.

Fewer tests than `--jobs` run at once if the system's limit on open files wouldn't allow more.

## What's proved, and what's only tested
The next three lists are proved for every input, except where they say otherwise. They're about how the
hub answers, how bytes become messages, and how a test is judged. The bench's dealings with the system,
such as processes, time limits, signals and files, are only tested, and are in the last list.

**The hub**
- A hub accepts an address exactly when the port is in the default state, and the address is from 1
  to 127 and unused, unless a fault stalls it. To get to that state, the port has to have accepted a reset
  since its device was plugged in.
- No two devices on a hub share an address, and no device is on two ports. Only a device that's on a
  port answers.
- A stalled message changes no device's state, address or data, even if a fault stalled it. It can
  still end an unplug's delay.
- A read or a write to an address that isn't configured gets a stall, which carries no data.
- Apart from faults, the hub accepts just the messages that this page allows, with that effect and
  that reply. Its descriptors are those of the devices that it was given. Each `configure` puts the
  endpoints back as they were given, and a write changes only the endpoint that it names.
- A fault stalls just the messages with its code, for its device, that would otherwise be accepted,
  until its count is used up, it's replaced or the device leaves.
- A device leaves exactly when its delay is over, and its address, faults and written data go with it.
- A device that begins configured has its port's number for an address, and that configuration's
  endpoints as they were given. Enumerating it with that address and configuration is accepted, and
  leaves the hub exactly as it began. Any other device on a port begins attached.

**The bytes**
- The decoder returns the very message that was sent, and an error for a truncated or overlong one.
- Wherever a test's bytes are cut into chunks, its hub gets the whole messages in them, each once and
  in order, up to the first malformed one. It never gets part of a message, and a message isn't
  called malformed while the rest of it could still come. Seeing that a test's output has ended, and
  closing its input, are only tested.
- The bytes that are queued for a test are its hub's replies, in the form given above. While replies
  wait for room, no more messages are answered. That they're sent later is only tested.

**The verdict**
- A test is found to break the rules in these cases, and no others:
  - A message is stalled, with no excuse and no `expect_stall` just before it.
  - An `expect_stall` is its last message, or the next one is accepted.
  - A message is malformed, or its bytes end partway through one.
  - An unplug or a fault never took effect. For a fault, only half of this is proved: one that made no
    stall always fails its test. It's only tested that one which made a stall doesn't.
- A stall is excused exactly when a fault made it, or it's for the port or the address of a device
  that left, and nothing since has ended that excuse.
- A test's result names the first message that broke a rule. Trouble that never came is named only
  if no other rule was broken, and then it's the earliest.
- A result is a pass only if it records exit code 0, no broken rule and no failure of its transcript.
  So one that records a timeout or a crash is a failure. That it records how the test really ended is
  only tested.
- If the run comes to an end, and its printing doesn't fail, each test that was found has had exactly
  one result handed on for printing, under its own name and in order. It's the result that was kept
  when the test ended. None is started twice.
- A test that was found to have no execute bit is never started, and never passes.

**Where the proofs stop.** Only the decoder and the hub are proved not to panic. Nothing proves that a
run ends, or that a hub answers soon enough for its test's time limit. These are only tested too:
- Finding the tests, which includes telling them from data and seeing which have no execute bit.
- Reading the file of descriptors, refusing one with a mistake, and giving each test a new hub from it.
- Starting, timing and killing the processes, waiting for their helpers, and handling signals.
- That a late test never passes, unless the bench was suspended.
- That a test's result doesn't depend on the tests beside it, or on what the last run left.
- That no test fails because the others have used up the open files.
- Passing each test's output to its own hub, and the pipes.
- That a payload's limit is 1,024 bytes. The proofs take that number from the code.
- Transcripts, with their lines for excuses and unplugs, that NAME.stderr has all that its test
  logged, and the reason that's given for a stall.
- That a result which is handed on gets printed, the printed lines and the bench's exit code.

That only a running test gets a result is checked on every call, and the bench panics otherwise.

## The code
| Folder | What it has |
|-|-|
| src/wire | Messages and replies as bytes |
| src/hub | The file of descriptors, the hub's state machine, and its unplugs and faults. The `_spec` files hold what only the claims use |
| src/runner | Judging a test, running the processes, and writing transcripts. Start at bench.stet |
| src/whole_runs | Tests of the whole program on a simulated machine, by subject. src/main.tests has their helpers |
| proofs | Proofs that took a long search, which `stet prove` saves |
| test | Scripts that try the built program with real processes, signals and floods. They share harness.py |
| slow | Scripts that need an idle machine and gigabytes of disk |

To check a change, run `stet prove --thorough` and then `stet test --thorough --scripts`. Run the slow
scripts by `slow/run.sh tmp/hubbench`.
