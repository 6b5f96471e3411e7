// Takes one test from the opening of its transcript to its result, whether or not it can be run.
import exec
import semaphore
import tasks
import ./pauses { is_canceled_by_now }
import ./plan { Plan }
import ./results { TestResult }
import ./running_test { RunningTest }
import ./suite { Suite, Test }
import ./transcript { Transcript }

// A start keeps a CPU busy for a millisecond or two. Hundreds at once would overload the machine,
// and use up the time of the tests that are starting.
pub const max_starts_at_once = 2

pub locked port Starts = semaphore.Semaphore

pub fn run_test(plan: Plan, index: Size) -> TestResult {
  claim result.name == plan.suite.tests[index].name
  claim exec.start.calls.size <= 1
  claim before Suite.command(_, named) { named == plan.suite.tests[index].name }
  claim if plan.suite.tests[index].lacks_execute_bit {
    exec.start never called and result.ending is not :ran(_)
  }

  // No test passes without running.
  claim result.ending is not :ran(_) or RunningTest.finish returned result

  Test { name, lacks_execute_bit } = plan.suite.tests[index]
  var transcript = Transcript(plan.transcripts, name)
  if lacks_execute_bit {
    return transcript.conclude(TestResult { name, ending: :no_execute_bit })
  }

  started = if transcript.failure() is none { start(plan, name) } else { none }
  var running = started else return conclude_not_run(name, edit transcript)
  running.run(name, edit transcript)
}

// Gives a result to a test that a cancel has kept from having its turn.
pub fn pass_over(plan: Plan, index: Size) -> TestResult {
  claim result.name == plan.suite.tests[index].name and result.ending is :not_run

  name = plan.suite.tests[index].name
  var transcript = Transcript(plan.transcripts, name)
  conclude_not_run(name, edit transcript)
}

fn conclude_not_run(name: Str, edit transcript: Transcript) -> TestResult {
  transcript.conclude(TestResult { name, ending: :not_run })
}

// Returns none if a cancel comes first.
fn start(plan: Plan, name: Str) -> RunningTest? {
  // One may have come while the transcript was being opened.
  if is_canceled_by_now() { return none }
  semaphore.with_permit(
    Starts,
    () => RunningTest.start(plan.suite.command(name), plan.layout, plan.timeout),
  ) catch tasks.CancelReason(_) {
    none
  }
}
