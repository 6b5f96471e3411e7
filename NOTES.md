# Notes

## Open questions
- **What are the bus's messages?** SPEC.md doesn't give them, so the bench defines its own, in
  README.md. If the bus already has a format, it belongs in src/wire.
- **How does a host enumerate a device whose address always stalls?** Unlike in USB, it names the
  hub's port to read descriptors and to configure. Only reads and writes go to an address.
- **Does a stall fail the test?** Yes: the message that the hub stalled is one that "broke the
  rules". So that a driver's handling of stalls can be tested too, a test may announce one first.
- **Does a test that sends nothing pass?** Yes, if it exits with 0. Its line says "0 messages".
- **Is a message that the bench cut off, by killing its test, a truncated one?** Yes. A test that's
  killed in the middle of a long write is reported for that as well as its timeout. The bench can't
  tell it from one that sent too few bytes and hung for a reply, which the alternative would hide.
- **Should the time limit count while the bench is suspended, as by Ctrl-Z?** It does, and the tests
  run on. One that needs a reply times out, but one that exits meanwhile is judged by its exit code,
  even if it was late, since the bench can't tell when that was. The alternative is to fail those too.
- **Should a test with a name of 249 bytes or more be run?** It fails without running, since there's
  no room for ".stderr". The alternative is to shorten the names of its files.

## Rules that must always hold
1. A hub accepts an address for a port only after that port has been reset.
2. An address is between 1 and 127, and no two devices on a hub share one.
3. A request to an address that isn't configured gets a stall, and never data.
4. A truncated or overlong message is an error, and is never taken for a partial message.
5. Every test binary gets exactly one result, and a timeout or a crash is a failure.
6. A test that broke a rule never passes, and its result names the first message that did.
7. Every message is in its test's transcript, and no test sees another's hub.
8. A run never passes while a script or an ELF program in its folder of tests went unrun.
9. A file with no execute bit is never run, and its mode is left alone.
10. Sources and data beside the tests don't fail a run, unless README.md's rule makes them tests.

## Other rules
- Results are printed in the order of the tests' names, each as soon as those before it are known.
- A test goes on after a stall. If it then crashes, times out or exits with an error, its line says
  that too.
- An `expect_stall` with no message after it fails the test.
- A device stays in reset until the host ends that, and needs a new reset to change its address.
- A reset or a `configure` puts the device's endpoints back as the file has them.
- Any execute bit makes a regular file a test. A link counts as what it leads to. A broken link, or a
  file that can't be looked at, is a test that fails to start. A folder with no tests is an error.
- Files are looked at once, as the run begins. A named pipe or a device is never opened, and only
  the start of a file with no execute bit is read.
- A test with no execute bit waits its turn like any other, so after a signal it "wasn't run". Its
  NAME.log has just its line, and its NAME.stderr is empty. If they can't be written, the line says
  that too.
- A test gets no arguments, and runs in the bench's working folder, with its environment, apart from
  variables whose names begin with STET_.
- At its time limit a test is killed with no warning. Whatever a test started ends with it,
  unless the test kills its own parent, which is the process that keeps track of them.
- All that a test wrote is judged, even if it was killed first.
- A test's input stays open until it exits, unless it has sent a malformed message.
- A test that leaves too many replies unread is blocked until it reads them.
- Fewer tests than `--jobs` run at once if the system's limit on open files wouldn't allow more.
- After SIGINT, SIGTERM or SIGHUP, the tests that were running or waiting are reported as failed, and
  the bench ends by that signal. Under `nohup`, it ignores SIGHUP.
- A test's two files replace the last ones of their names, even if a signal kept it from running.
  Only the time limit bounds their size. A test fails if either can't be written.
- After a malformed message, the transcript shows up to 1,029 bytes from its start, and no more.
- The transcripts can't go in the folder of tests, or in one that another run is using.
