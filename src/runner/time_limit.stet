// A test's time limit. The bench kills a test that reaches it, but can't count on that alone: if
// it's held up just then, as by a slow disk, the test may exit late and unseen.
pub module

import exec
import sockets
import tasks

pub type TimeLimit { ends: MonotonicTime }

// The clock starts now.
pub fn TimeLimit.new(timeout: Duration) -> TimeLimit {
  TimeLimit { ends: Clock.monotonic() + timeout }
}

pub fn TimeLimit.time_left(self) -> Duration { @ends - Clock.monotonic() }

// Call this as soon as the test is seen to have ended. If that's too late to vouch for it, it has
// timed out, unless the bench was suspended and so couldn't have seen it sooner.
pub fn TimeLimit.judge(self, status: exec.ExitStatus) -> exec.ExitStatus {
  is_late = status is :exited(_) | :killed(_) and @time_left() < 0s
  if is_late and not has_resumed_since(@ends) { :timed_out } else { status }
}

type Resumptions { latest: MonotonicTime? = none }

locked port Resumed = Resumptions { note, is_since }

default Resumed = Resumptions {}

const resumed = tasks.Notify.new()

// The bench may see that a test has ended a little before it gets the signal that woke it.
const signal_delay = 250ms

fn Resumptions.note(edit self, now: MonotonicTime) {
  @latest = now
  resumed.wake_all()
}

fn Resumptions.is_since(self, time: MonotonicTime) -> Bool {
  @latest is some(latest) and latest >= time
}

fn has_resumed_since(time: MonotonicTime) -> Bool {
  resumed.wait_until(signal_delay, () => Resumed.is_since(time))
}

// Time limits are judged inside `work`. Call this in main's own task.
pub fn noting_suspensions<R: Owned, E>(work: fn() -> R fails E) -> R fails E {
  sockets.receive_signals([:cont], signals => tasks.cancel_when(work, () => {
    while signals.next() is not none { Resumed.note(Clock.monotonic()) }
  }))
}
