# Notes

## Rules that must always hold
1. A hub accepts an address for a port only after that port has been reset.
2. An address is between 1 and 127, and no two devices on a hub share one.
3. A request to an address that isn't configured gets a stall, and never data.
4. A truncated or overlong message is an error, and is never taken for a partial message.
5. Every test binary gets exactly one result, and a timeout or a crash is a failure.
6. A test that broke a rule never passes, and its result names the first message that did.
7. Every message is in its test's transcript, and no test sees another's hub.
8. A run never passes while a script or an ELF program in its folder of tests went unrun.
9. A file with no execute bit is never run, and its mode is left alone.
10. Sources and data beside the tests don't fail a run, unless README.md's rule makes them tests.
11. An unplugged device never answers, and no device is on two ports. Wherever it's plugged in next,
    it gets no address until it has been reset there.
12. A stall is excused only if a fault made it, or it's for a device that left before the driver
    could know. So a driver's own mistake still fails its test.
13. A message that a fault stalls leaves its device's state, address and data as they were. A stalled
    reset isn't a reset.
14. A test never passes if an unplug or a fault that it set up never took effect.
15. A device that begins configured answers just as it would if the test had enumerated it.
16. Every test begins from the file of descriptors, whatever another test did to its devices.
17. A test that runs past its time limit never passes, unless the bench was suspended.
18. All that a test and its helpers wrote before they ended is judged and recorded.
19. On a machine with room for them, a test gets the same result beside other tests as alone, whatever
    the last run left.

## Other rules
- Results are printed in the order of the tests' names, each as soon as those before it are known.
- A test goes on after a stall. If it then crashes, times out or exits with an error, its line says
  that too.
- An `expect_stall` with no message after it fails the test.
- An excused stall uses up an `expect_stall` just before it, and is still shown as excused.
- A fault that's replaced, cleared or forgotten before it has made a stall never took effect. One
  stall is enough, whatever its count. A reset or a `configure` leaves a device's faults in place.
- Trouble that never came is named beside a crash, a timeout or an exit code. Any other broken rule,
  even by a later message, is named in its place.
- A device leaves after the reply to the message that ends its delay. So if that's a `get_changes`,
  a `get_status` or a `reset`, the driver couldn't know from it, and the excuse begins afterward.
- `get_changes` lists a port once, even if it has the same device again by then.
- A `port` or a `configured` of `null` in the file of descriptors is the same as none.
- `configured` only says how a device begins. Once it has left, it's attached wherever it's plugged
  in, even on its first port. The address that it began with is in use until it's reset or leaves.
- A test that sends nothing passes if it exits with 0. Its line says "0 messages".
- A device stays in reset until the host ends that, and needs a new reset to change its address.
- A reset or a `configure` puts the device's endpoints back as the file has them.
- Any execute bit makes a regular file a test. A link counts as what it leads to. A broken link, or a
  file that can't be looked at, is a test that fails to start. A folder with no tests is an error.
- Files are looked at once, as the run begins. A named pipe or a device is never opened, and only
  the start of a file with no execute bit is read.
- A test with no execute bit waits its turn like any other, so after a signal it "wasn't run". Its
  NAME.log has just its line, and its NAME.stderr is empty. If they can't be written, the line says
  that too.
- A test gets no arguments, and runs in the bench's working folder, with its environment, apart from
  variables whose names begin with STET_.
- A test and its helpers get no warning before they're killed. Helpers can outlive a test only if it
  kills its own parent, which is the process that keeps track of them.
- Helpers get their half second after a crash too. A test whose time runs out during that wait has
  just timed out, whatever its exit code was.
- All that a test wrote is judged, even if it was killed first.
- A message that the bench cut off by killing its test is reported as truncated, beside the timeout.
- A test has timed out unless the bench saw it end in time. So if the bench is held up until after the
  limit, as by a disk that won't take that test's transcript, the test times out even if it was in time.
- The time limit counts while the bench is suspended, as by Ctrl-Z, and the tests run on. One that
  needs a reply times out, but one that exits meanwhile is judged by its exit code, even if it was late.
  The bench knows of a suspension by the SIGCONT that ends it.
- A test's input stays open until it and its helpers have ended, unless it has sent a malformed
  message. Part of a message counts as one as soon as the test and its helpers have closed their output.
- A test that leaves too many replies unread is blocked until it reads them. So are its helpers, and
  what one hasn't passed on by the time it's killed is lost.
- With more than 255 tests at once, some share a thread of the bench, and so can slow each other.
- Fewer tests than `--jobs` run at once if the system's limit on open files wouldn't allow more.
- After SIGINT, SIGTERM or SIGHUP, the tests that were running or waiting are reported as failed, and
  the bench ends by that signal. Under `nohup`, it ignores SIGHUP.
- A test's two files replace the last ones of their names, even if a signal kept it from running.
  The old ones are all emptied before the first test starts, however long that takes. Only the time
  limit bounds their size. A test fails if either can't be written.
- A test whose name has 249 bytes or more fails without running, since there's no room for ".stderr".
- After a malformed message, the transcript shows up to 1,029 bytes from its start, and no more.
- The transcripts can't go in the folder of tests, or in one that another run is using.
