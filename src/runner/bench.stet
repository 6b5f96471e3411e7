// Runs many tests at once. Each *job* runs one test after another on a thread of its own, so no
// test waits while the bench starts, answers or records another.
pub module

import exec
import io
import semaphore
import system
import tasks
import hub/descriptors { Layout }
import ./jobs
import ./pauses { is_canceled_by_now, let_other_tasks_run }
import ./results { TestResult }
import ./running_test { RunningTest }
import ./scoreboard { Scoreboard }
import ./suite { Suite, Test }
import ./transcript { Transcript }

pub data Plan { suite: Suite, layout: Layout, transcripts: Path, jobs: Size, timeout: Duration }

// A start keeps a CPU busy for a millisecond or two. Hundreds at once would overload the machine,
// and use up the time of the tests that are starting.
const max_starts_at_once = 2

locked port Starts = semaphore.Semaphore

// A test's index is its position in the suite.
locked port Board = Scoreboard { start_next, finish, can_report, report_next }

const result_kept = tasks.Notify.new()

// Calls `report` once for each test, in the suite's order, even if the task is canceled. If it
// fails, the tests are canceled. Returns how many tests passed. Call this in main's own task.
pub fn run(plan: Plan, report: concurrent fn(TestResult) fails io.Error) -> Size {
  claim if succeeds { deliver.calls.size == plan.suite.tests.size }

  // The scoreboard gives back what it was given, in the order of the indexes. So each result is
  // reported under its own test's name, and one that has lost its execute bit can't pass.
  claim before Board.finish(index, outcome) {
    plan.suite.tests.get(index) is some(test)
      and outcome.name == test.name
      and (outcome.ending is not :ran(_) or not test.lacks_execute_bit)
  }

  // What these two claim would be no use if there were another way to start or report a test.
  claim never uses exec.start except [run_next]
  claim never uses Board.report_next except [report_results]

  discard_last_run(plan)
  test_count = plan.suite.tests.size
  job_count = jobs.count_that_fits(plan.jobs)
  with Board = Scoreboard(test_count, job_count), Starts = semaphore.Semaphore(max_starts_at_once) {
    (_, passed) = tasks.all(
      () => run_tests(plan, job_count),
      () => tasks.uncanceled(forever, () => report_results(test_count, report)),
    )

    passed
  }
}

// This comes before any test's clock starts, so that no test pays for what the last run left.
fn discard_last_run(plan: Plan) {
  for test in plan.suite.tests {
    if is_canceled_by_now() { return }
    Transcript.discard(plan.transcripts, test.name)
  }
}

fn run_tests(plan: Plan, job_count: Size) {
  jobs.run_on_threads(job_count, () => run_job(plan))
  tasks.uncanceled(forever, () => pass_over_rest(plan))
}

// A cancel leaves some tests waiting, and they get results too.
fn pass_over_rest(plan: Plan) {
  claim before Board.finish(_, outcome) { outcome.ending is :not_run }

  // The jobs have all ended, so there's room, and none means that no test is left.
  while Board.start_next() is some(index) {
    name = plan.suite.tests[index].name
    var transcript = Transcript(plan.transcripts, name)
    keep(index, conclude_not_run(name, edit transcript))

    // The results are printed by another task on this thread.
    let_other_tasks_run()
  }
}

fn run_job(plan: Plan) {
  // Tests that end without a process never wait, and mustn't keep a cancel unnoticed.
  while not is_canceled_by_now() and run_next(plan) {}
}

// Returns false if no test is waiting. The scoreboard would also give none if it had no room, but
// it has room for a test from every job, and this job's last one has finished.
fn run_next(plan: Plan) -> Bool {
  // A test is started only when the scoreboard says so, which it does once.
  claim run_test.calls.size <= 1
  claim before run_test(_, index) { last Board.start_next returned some(index) }
  claim never uses exec.start except [run_test]

  // What's kept is the very result that the test ended with.
  claim before Board.finish(index, outcome) { run_test(_, index) returned outcome }

  index = Board.start_next() else return false
  keep(index, run_test(plan, index))
  true
}

fn run_test(plan: Plan, index: Size) -> TestResult {
  claim result.name == plan.suite.tests[index].name
  claim exec.start.calls.size <= 1
  claim before Suite.command(_, named) { named == plan.suite.tests[index].name }
  claim if plan.suite.tests[index].lacks_execute_bit {
    exec.start never called and result.ending is not :ran(_)
  }

  // No test passes without running.
  claim result.ending is not :ran(_) or RunningTest.finish returned result

  Test { name, lacks_execute_bit } = plan.suite.tests[index]
  var transcript = Transcript(plan.transcripts, name)
  if lacks_execute_bit {
    return transcript.conclude(TestResult { name, ending: :no_execute_bit })
  }

  started = if transcript.failure() is none { start(plan, name) } else { none }
  var running = started else return conclude_not_run(name, edit transcript)
  running.run(name, edit transcript)
}

fn conclude_not_run(name: Str, edit transcript: Transcript) -> TestResult {
  transcript.conclude(TestResult { name, ending: :not_run })
}

// Returns none if a cancel comes first.
fn start(plan: Plan, name: Str) -> RunningTest? {
  // One may have come while the transcript was being opened.
  if is_canceled_by_now() { return none }
  semaphore.with_permit(
    Starts,
    () => RunningTest.start(plan.suite.command(name), plan.layout, plan.timeout),
  ) catch tasks.CancelReason(_) {
    none
  }
}

fn keep(index: Size, take outcome: TestResult) {
  Board.finish(index, outcome)
  result_kept.wake_all()
}

fn report_results(test_count: Size, report: fn(TestResult) fails io.Error) -> Size {
  claim if succeeds { deliver.calls.size == test_count }

  // Each result that the scoreboard gives out is handed on, once and as it is.
  claim before deliver(outcome, _) {
    last Board.report_next returned some(outcome)
      and Board.report_next.calls.size == deliver.calls.size + 1
  }

  var passed: Size = 0
  for _ in 0..test_count {
    _ = result_kept.wait_until(forever, () => Board.can_report())
    outcome = Board.report_next() else panic("nothing cancels that wait")
    if outcome.has_passed() { passed += 1 }
    deliver(outcome, report)
  }

  passed
}

// A claim can count the calls of a function, but not those of a parameter.
fn deliver(outcome: TestResult, report: fn(TestResult) fails io.Error) { report(outcome) }
