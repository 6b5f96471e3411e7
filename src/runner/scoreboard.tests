fn result_of(index: Int) -> TestResult { TestResult { name: "{index}", ending: :not_run } }

fn Scoreboard.is_complete(self) -> Bool { @reported == @slots.size }

test "a result waits for those before it" {
  var board = Scoreboard(3, 2)
  expect board.start_next() == 0 and board.start_next() == 1 and board.start_next() == none
  board.finish(1, result_of(1))
  expect board.report_next() == none and board.start_next() == 2
  board.finish(0, result_of(0))
  expect board.report_next() == result_of(0) and board.report_next() == result_of(1)
  expect board.report_next() == none and not board.is_complete()
}

type Few = Int where 1 <= it <= 5

test "every test is reported once, in whatever order they end" (picks: List<u8>, jobs: Few) {
  var board = Scoreboard(picks.size, jobs), running = List<Size>(), reported = List<TestResult>()
  for pick in picks {
    while board.start_next() is some(index) { running.push(index) }
    expect running.size <= jobs

    ended = running.remove(Int(pick) % running.size)
    board.finish(ended, result_of(ended))
    while board.report_next() is some(outcome) { reported.push(outcome) }
  }

  expect board.is_complete() and reported == List.filled_by(picks.size, result_of)
}
