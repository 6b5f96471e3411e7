# Notes

## Rules that must always hold
1. A hub accepts an address for a port only after that port has been reset, since its device was
   plugged in there.
2. An address is between 1 and 127, and no two devices on a hub share one.
3. A request to an address that isn't configured gets a stall, and never data.
4. A truncated or overlong message is an error, and is never taken for a partial message.
5. Every test binary gets exactly one result, and a timeout or a crash is a failure. A test that runs
   past its time limit never passes, unless the bench was suspended.
6. A test that broke a rule never passes, and its result names the first message that did. An unplug
   or a fault that never took effect breaks a rule too.
7. All that a test and its helpers wrote before they ended or were killed is judged, and every message
   is in its transcript.
8. Every test begins from the file of descriptors, with a hub that no other test sees. On a machine
   with room for them, it gets the same result beside other tests as alone, whatever the last run left.
9. A file with no execute bit is never run, and its mode is left alone. It fails the run if README.md's
   rule makes it a test, as it does a script or an ELF program, and otherwise it doesn't.
10. An unplugged device never answers, and no device is on two ports.
11. A stall is excused only if a fault made it, or it's for a device that left before the driver
    could know. So a driver's own mistake still fails its test.
12. A message that a fault stalls leaves its device's state, address and data as they were. A stalled
    reset isn't a reset.
13. A device that begins configured answers just as it would if the test had enumerated it.

## Other rules
**Finding the tests**
- Any execute bit makes a regular file a test. A link counts as what it leads to. A broken link, or a
  file that can't be looked at, is a test that fails to start. A folder with no tests is an error.
- Files are looked at once, as the run begins. A named pipe or a device is never opened, and only
  the start of a file with no execute bit is read.

**Running them**
- A test that leaves too many replies unread is blocked until it reads them. So are its helpers, and
  what one hasn't passed on by the time it's killed is lost.
- A test and its helpers get no warning before they're killed. Helpers can outlive a test only if it
  kills its own parent, which is the process that keeps track of them. The run doesn't wait for those.
- After SIGINT, SIGTERM or SIGHUP, the running tests fail as interrupted, and the waiting ones as not
  run, even if they have no execute bit. The bench ends by that signal. Under `nohup`, it ignores SIGHUP.

**Time limits**
- A test has timed out unless the bench saw it and its helpers end in time, whatever its exit code was.
  So if the bench is held up until after the limit, as by a disk that won't take that test's
  transcript, the test times out even if it was in time.
- The time limit counts while the bench is suspended, as by Ctrl-Z, and the tests run on. One that
  needs a reply times out, but one that exits meanwhile is judged by its exit code, even if it was late.
  The bench knows of a suspension by the SIGCONT that ends it.

**Unplugs and faults**
- An excused stall uses up an `expect_stall` just before it, and is still shown as excused.
- One stall is enough for a fault to have taken effect, whatever its count. One that's replaced,
  cleared or forgotten before then never does. A reset or a `configure` leaves a device's faults in place.
- A device leaves after the reply to the message that ends its delay. So if that's a `get_changes`,
  a `get_status` or a `reset`, the driver couldn't know from it, and the excuse begins afterward.
- `get_changes` lists a port once, even if it has the same device again by then.

**Results and transcripts**
- Results are printed in the order of the tests' names, each as soon as those before it are known.
- A test goes on after a stall. Its line names a crash, a timeout or an exit code beside any broken
  rule. That may be a message that the bench truncated by killing the test.
- A test's two files replace the last ones of their names. The old ones are all emptied before the
  first test starts, however long that takes. Only the time limit bounds their size.
- If a test isn't run, its NAME.log has just its line, and its NAME.stderr is empty.
- A test fails if either file can't be written, and its line says so beside any other reason. One
  whose name has 249 bytes or more fails without running, since there's no room for ".stderr".
- After a malformed message, the transcript shows up to 1,029 bytes from its start, and no more.
- The transcripts can't go in the folder of tests, or in one that another run is using.
