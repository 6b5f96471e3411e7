// Takes each result from the job that made it, and hands them all on in the suite's order.
import io
import tasks
import ./results { TestResult }
import ./scoreboard { Board }

const result_kept = tasks.Notify.new()

pub fn keep(index: Size, take outcome: TestResult) {
  Board.finish(index, outcome)
  result_kept.wake_all()
}

// Returns how many tests passed.
pub fn report_results(test_count: Size, report: fn(TestResult) fails io.Error) -> Size {
  claim if succeeds { deliver.calls.size == test_count }

  // Each result that the scoreboard gives out is handed on, once and as it is.
  claim before deliver(outcome, _) {
    last Board.report_next returned some(outcome)
      and Board.report_next.calls.size == deliver.calls.size + 1
  }

  var passed: Size = 0
  for _ in 0..test_count {
    _ = result_kept.wait_until(forever, () => Board.can_report())
    outcome = Board.report_next() else panic("nothing cancels that wait")
    if outcome.has_passed() { passed += 1 }
    deliver(outcome, report)
  }

  passed
}

// A claim can count the calls of a function, but not those of a parameter.
pub fn deliver(outcome: TestResult, report: fn(TestResult) fails io.Error) { report(outcome) }
