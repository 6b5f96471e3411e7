// What came of a test, and how that's reported.
pub module

import exec
import printf
import unix
import ./referee { Breach }

pub type Ending = ran(exec.ExitStatus) | not_run | no_execute_bit

pub data TestResult {
  name: Text,
  ending: Ending,
  message_count: Int = 0,
  breach: Breach? = none,
  // Why the transcript is missing or incomplete.
  transcript_error: Text? = none,
}

// Everything that counts against the test. It has passed if there's nothing.
fn TestResult.problems(self) -> List<Text> {
  var problems = List<Text>()
  if @breach is some(breach) { problems.push(breach.describe()) }
  if @ending.problem() is some(problem) { problems.push(problem) }
  if @transcript_error is some(error) {
    problems.push("its transcript couldn't be written: {error}")
  }

  problems
}

pub fn TestResult.has_passed(self) -> Bool {
  claim result == (@ending is :ran(:exited(0)) and @breach is none and @transcript_error is none)

  @problems().is_empty()
}

fn Ending.problem(self) -> Text? {
  status = match self {
    :ran(status) => status
    :not_run => return "it wasn't run"
    :no_execute_bit => return "it couldn't be started: it has no execute bit"
  }

  match status {
    :exited(0) => none
    :exited(code) => "it exited with code {code}"
    :killed(number) => "it crashed with {signal_name(number)}"
    :timed_out => "it timed out"
    :canceled | :failed(:canceled) => "it was interrupted"
    :needs_terminal => "it tried to use the terminal"
    :not_runnable => "it couldn't be started: it isn't a program"
    :failed(reason) => "it couldn't be started: {reason}"
    :too_large => panic("a test's output has no limit")
  }
}

fn signal_name(number: Int) -> Text {
  signal = unix.SignalKind.of_number(number) else return "signal {number}"
  "SIG{signal.name.upper_ascii()}"
}

// A file's name may hold a line break, which mustn't be able to pass for another result.
pub fn TestResult.line(self) -> Text {
  printf.replace_control_chars(
    if @has_passed() {
      "PASS {@name} ({@message_count.with_noun("message", "messages")})"
    } else {
      "FAIL {@name}: {@problems().join("; ")}"
    }
  )
}
