fn line_for(ending: Ending) -> Text { TestResult { name: "t", ending, message_count: 2 }.line() }

test line_for {
  :ran(:exited(0))         => "PASS t (2 messages)"
  :ran(:exited(3))         => "FAIL t: it exited with code 3"
  :ran(:killed(11))        => "FAIL t: it crashed with SIGSEGV"
  :ran(:killed(32))        => "FAIL t: it crashed with signal 32"
  :ran(:timed_out)         => "FAIL t: it timed out"
  :ran(:canceled)          => "FAIL t: it was interrupted"
  :ran(:needs_terminal)    => "FAIL t: it tried to use the terminal"
  :ran(:not_runnable)      => "FAIL t: it couldn't be started: it isn't a program"
  :ran(:failed(:missing))  => "FAIL t: it couldn't be started: no such file or folder"
  :ran(:failed(:canceled)) => "FAIL t: it was interrupted"
  :not_run                 => "FAIL t: it wasn't run"
  :no_execute_bit          => "FAIL t: it couldn't be started: it has no execute bit"
}

test "a breach fails a test that exits with 0, and is named before a crash" {
  breach = Breach { number: 1, offense: :stalled(:reset(9), :no_such_port) }
  expected = "FAIL t: message 1 (reset port=9) was stalled: the hub has no such port"
  expect TestResult { name: "t", ending: :ran(:exited(0)), breach }.line() == expected
  expect TestResult { name: "t", ending: :ran(:killed(6)), breach }.line()
    == "{expected}; it crashed with SIGABRT"
}

test "a result is one line, whatever the test is called" {
  expect TestResult { name: "a\nPASS b", ending: :not_run }.line().lines().size == 1
}
