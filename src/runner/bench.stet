// Runs many tests at once. Each *job* runs one test after another on a thread of its own, so no
// test waits while the bench starts, answers or records another.
pub module

import exec
import io
import semaphore
import tasks
import ./jobs
import ./one_test { Starts, max_starts_at_once, pass_over, run_test }
import ./pauses { is_canceled_by_now, let_other_tasks_run }
import ./plan { Plan }
import ./reporting { deliver, keep, report_results }
import ./results { TestResult }
import ./scoreboard { Board, Scoreboard }
import ./suite { Suite }
import ./transcript { Transcript }

// Calls `report` once for each test, in the suite's order, even if the task is canceled. If it
// fails, the tests are canceled. Returns how many tests passed. Call this in main's own task.
pub fn run(plan: Plan, report: concurrent fn(TestResult) fails io.Error) -> Size {
  claim if succeeds { deliver.calls.size == plan.suite.tests.size }

  // The scoreboard gives back what it was given, in the order of the indexes. So each result is
  // reported under its own test's name, and one that has lost its execute bit can't pass.
  claim before Board.finish(index, outcome) { belongs_to(outcome, plan.suite, index) }

  // What these two claim would be no use if there were another way to start or report a test.
  claim never uses exec.start except [run_next]
  claim never uses Board.report_next except [report_results]

  discard_last_run(plan)
  test_count = plan.suite.tests.size
  job_count = jobs.count_that_fits(plan.jobs)
  with Board = Scoreboard(test_count, job_count), Starts = semaphore.Semaphore(max_starts_at_once) {
    (_, passed) = tasks.all(
      () => run_tests(plan, job_count),
      () => tasks.uncanceled(forever, () => report_results(test_count, report)),
    )

    passed
  }
}

// Whether the result has this test's name, and doesn't say that it ran if it has no execute bit.
spec fn belongs_to(outcome: TestResult, suite: Suite, index: Int) -> Bool {
  suite.tests.get(index) is some(test)
    and outcome.name == test.name
    and (outcome.ending is not :ran(_) or not test.lacks_execute_bit)
}

// This comes before any test's clock starts, so that no test pays for what the last run left.
fn discard_last_run(plan: Plan) {
  for test in plan.suite.tests {
    if is_canceled_by_now() { return }
    Transcript.discard(plan.transcripts, test.name)
  }
}

fn run_tests(plan: Plan, job_count: Size) {
  jobs.run_on_threads(job_count, () => run_job(plan))
  tasks.uncanceled(forever, () => pass_over_rest(plan))
}

// A cancel leaves some tests waiting, and they get results too.
fn pass_over_rest(plan: Plan) {
  claim before Board.finish(_, outcome) { outcome.ending is :not_run }
  claim before Board.finish(index, outcome) { belongs_to(outcome, plan.suite, index) }

  // The jobs have all ended, so there's room, and none means that no test is left.
  while Board.start_next() is some(index) {
    keep(index, pass_over(plan, index))

    // The results are printed by another task on this thread.
    let_other_tasks_run()
  }
}

fn run_job(plan: Plan) {
  // Tests that end without a process never wait, and mustn't keep a cancel unnoticed.
  while not is_canceled_by_now() and run_next(plan) {}
}

// Returns false if no test is waiting. The scoreboard would also give none if it had no room, but
// it has room for a test from every job, and this job's last one has finished.
fn run_next(plan: Plan) -> Bool {
  // A test is started only when the scoreboard says so, which it does once.
  claim run_test.calls.size <= 1
  claim before run_test(_, index) { last Board.start_next returned some(index) }
  claim never uses exec.start except [run_test]

  // What's kept is the very result that the test ended with.
  claim before Board.finish(index, outcome) { run_test(_, index) returned outcome }
  claim before Board.finish(index, outcome) { belongs_to(outcome, plan.suite, index) }

  index = Board.start_next() else return false
  keep(index, run_test(plan, index))
  true
}
