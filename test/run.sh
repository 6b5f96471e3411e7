#!/bin/sh
# Tests the built program, $PROGRAM, with real processes. It runs in an empty folder.
set -eu

echo '{"ports": 1, "devices": [{"port": 1, "descriptor": "d1", "configurations": []}]}' > hub.json

# add_test PATH LINE: writes a test binary that runs one line of shell.
add_test() {
  mkdir -p "$(dirname "$1")"
  printf '#!/bin/sh\n%s\n' "$2" > "$1"
  chmod +x "$1"
}

# expect_run CODE ARGUMENT...: compares the exit code with CODE, and the output with standard input.
expect_run() {
  expected_code=$1
  shift
  code=0
  "$PROGRAM" "$@" > out 2> err < /dev/null || code=$?
  diff - out
  test "$code" = "$expected_code" || { echo "$*: exit code $code: $(cat err)"; exit 1; }
}

expect_gone() {
  if kill -0 "$(cat "$1")" 2> /dev/null; then echo "the process in $1 is still there"; exit 1; fi
}

# The ways that a process can end.
add_test ends/closes_input 'exec <&-; printf "\001\000\000"; sleep 0.1; printf "\001\000\000"'
add_test ends/crashes 'ulimit -c 0; echo dying >&2; printf "\003\000"; kill -SEGV $$'
add_test ends/gets_sigpipe 'kill -PIPE $$'
add_test ends/goes_on 'printf "\004\000\001\001"; test "$(od -An -N3 -tx1)" = " 81 00 00" || exit 4
  printf "\001\000\000"; test "$(od -An -N4 -tx1)" = " 83 00 01 01" && exit 3'
add_test ends/hangs 'trap "" TERM; setsid sleep 60 & echo $! > escaped.pid; wait'
add_test ends/leaves_child 'sleep 60 & echo $! > leftover.pid'
add_test ends/leaves_writer \
  'mkfifo alive; setsid sh -c "cat alive; sleep 1.5; echo > outlived" & exec 3> alive'
add_test ends/prints 'echo hello; cat > /dev/null'
add_test ends/reads_stall \
  'printf "\040\000\000\020\000\002\005\001"; test "$(od -An -N6 -tx1)" = " 80 00 00 81 00 00"'
add_test ends/stops_itself 'kill -STOP $$'
add_test ends/traps 'trap "echo > warned; exit" HUP INT TERM; sleep 60 & wait'
add_test ends/traps_in_child '(trap "echo > warned; exit" HUP INT TERM; sleep 60 & wait) & sleep 0.5'
echo nonsense > ends/without_format
chmod +x ends/without_format
expect_run 1 ends -d hub.json -j 13 --timeout 3s <<'END'
PASS closes_input (2 messages)
FAIL crashes: message 1 (starting 0300) is truncated; it crashed with SIGSEGV
FAIL gets_sigpipe: it crashed with SIGPIPE
FAIL goes_on: message 1 (end_reset port=1) was stalled: the port isn't in reset; it exited with code 3
FAIL hangs: it timed out
PASS leaves_child (0 messages)
PASS leaves_writer (0 messages)
FAIL prints: message 1 (starting 68656c) has an unknown code
PASS reads_stall (2 messages)
FAIL stops_itself: it timed out
FAIL traps: it timed out
PASS traps_in_child (0 messages)
FAIL without_format: it couldn't be started: it isn't a program
5 passed, 8 failed
END
expect_gone escaped.pid
expect_gone leftover.pid
grep -q dying transcripts/crashes.stderr
test ! -e warned
test ! -e outlived

# A test gets no arguments, and has the bench's working folder and environment.
add_test inherits/a 'test $# = 0 && test -e hub.json && test "$DRIVER_MODE" = strict'
(export DRIVER_MODE=strict && expect_run 0 inherits -d hub.json) <<'END'
PASS a (0 messages)
1 passed, 0 failed
END

# All that a test logs is kept, even if it opens standard error again by name.
add_test logs/a 'echo one >&2; echo two > /dev/stderr; echo three >&2'
"$PROGRAM" logs -d hub.json > out
printf 'one\ntwo\nthree\n' | diff - transcripts/a.stderr

# So is what it logs after a malformed message, which is when its author needs it most.
add_test garbles/a 'printf "\377\000\000"; cat > /dev/null; echo "no reply" >&2'
expect_run 1 garbles -d hub.json <<'END'
FAIL a: message 1 (starting ff0000) has an unknown code
0 passed, 1 failed
END
echo "no reply" | diff - transcripts/a.stderr

# Links and odd names. A test called "false" mustn't be looked up in PATH.
add_test elsewhere/real 'exit 0'
add_test 'odd/-a b' 'exit 0'
add_test odd/false 'exit 0'
add_test "odd/$(printf 'latin\351')" 'exit 0'
ln -s ../elsewhere/real odd/linked
ln -s ../elsewhere odd/to_folder
ln -s ../hub.json odd/to_data
ln -s nowhere odd/unbuilt
mkfifo odd/pipe
(cd odd && expect_run 1 . -d ../hub.json) <<'END'
PASS -a b (0 messages)
PASS false (0 messages)
PASS latin� (0 messages)
PASS linked (0 messages)
FAIL unbuilt: it couldn't be started: no such file or folder
4 passed, 1 failed
END
diff - odd/err <<'END'
hubbench: skipping err, which isn't an executable file
hubbench: skipping out, which isn't an executable file
hubbench: skipping pipe, which isn't an executable file
hubbench: skipping to_data, which isn't an executable file
END

# A binary that only its owner may run is a test like any other.
add_test private/fails 'exit 1'
chmod 700 private/fails
expect_run 1 private -d hub.json <<'END'
FAIL fails: it exited with code 1
0 passed, 1 failed
END

# Programs with no execute bit fail without running, and keep their modes. Only the start of a file
# is read: these two are a terabyte each, though they take up no room.
add_test lost/script 'touch ran'
cp /bin/sh lost/compiled
chmod 644 lost/script lost/compiled
ln -s script lost/linked
cp lost/script lost/huge_script
truncate -s 1T lost/huge_script lost/huge_data
ln -s /dev/zero lost/device
expect_run 1 lost -d hub.json <<'END'
FAIL compiled: it couldn't be started: it has no execute bit
FAIL huge_script: it couldn't be started: it has no execute bit
FAIL linked: it couldn't be started: it has no execute bit
FAIL script: it couldn't be started: it has no execute bit
0 passed, 4 failed
END
diff - err <<'END'
hubbench: skipping device, which isn't an executable file
hubbench: skipping huge_data, which isn't an executable file
END
test ! -e ran
test "$(stat -c %a lost/script)" = 644

# The hubs go on answering while nobody reads the results, which here overfill the pipe.
long_name=$(printf '%0200d' 0)
for number in $(seq 400); do add_test "unread/$long_name$number" 'exit 0'; done
add_test unread/last 'printf "\001\000\000"; head -c 4 > /dev/null; touch answered'
"$PROGRAM" unread -d hub.json | {
  for _ in $(seq 300); do test -e answered || sleep 0.1; done
  test -e answered
  test "$(tail -n 1)" = "401 passed, 0 failed"
}

# With few files to spare, the tests wait their turn.
for number in $(seq 40); do add_test "crowd/$number" 'sleep 0.2'; done
(ulimit -n 100 && "$PROGRAM" crowd -d hub.json -j 40 > out)
