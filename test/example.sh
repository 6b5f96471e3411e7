#!/bin/sh
# Runs README.md's example with the built program, $PROGRAM. It runs in an empty folder.
set -eu

example=$(dirname "$0")/../example
code=0
"$PROGRAM" "$example/tests" --devices "$example/devices.json" > out || code=$?
diff - out <<'END'
PASS enumerates (18 messages)
PASS handles_stall (2 messages)
PASS recovers (29 messages)
FAIL skips_reset: message 2 (set_address port=1 address=5) was stalled: the port hasn't been reset
3 passed, 1 failed
END
test $code = 1
