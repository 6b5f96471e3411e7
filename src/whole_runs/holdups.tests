// A slow disk holds up the bench's work on one transcript, while the tests' time runs on.
import exec { ScriptStep }
import server/scenarios { HostProcess, main_host, read_file, start_command, wait, write_file }
import ../main { add_test, await_ports, count_ports, send, with_bench }

with scenarios

// Calls on the file wait until the time is over, as they do while a huge one is being emptied.
pub fn hold_up(path: Str, time: Duration) {
  expect main_host().edit_disk(disk => disk.stall(path))
  wait(time)
  _ = main_host().edit_disk(disk => disk.stall(none))
}

test "a transcript that takes long to empty changes no verdict" {
  with_bench(() => {
    add_test("a_late", [:sleep(400ms)])
    add_test("b_good", [:sleep(50ms), send(count_ports), await_ports])
    add_test("c", [])
    write_file("transcripts/c.stderr", "y\n".repeat(100))

    process = start_command("tests -d hub.json -j 4 --timeout 300ms")
    hold_up("transcripts/c.stderr", 2s)
    expect process.wait_for_exit(1m) == 1
    expect process.stdout().lines() == [
      "FAIL a_late: it timed out",
      "PASS b_good (1 message)",
      "PASS c (0 messages)",
      "2 passed, 1 failed",
    ]

    expect read_file("transcripts/c.stderr") == ""
  })
}

// A test that sends a message halfway through its time, and waits for the reply if it's to `talk`.
// With a limit of 1 s, it's well in time or well past it.
type Tenths = Int where 0 <= it <= 30
pub data Timed { tenths: Tenths, talks: Bool } where not (9 <= tenths <= 10)
type TimedTests = List<Timed> where 1 <= it.size <= 5

fn Timed.add(self, name: Str) {
  half = 50ms * @tenths
  reply: List<ScriptStep> = if @talks { [await_ports] } else { [] }
  add_test(name, [:sleep(half), send(count_ports), :stderr("halfway\n")] + reply + [:sleep(half)])
}

fn Timed.is_late(self) -> Bool { @tenths > 10 }

fn Timed.line_alone(self, name: Str) -> Text {
  if @is_late() { "FAIL {name}: it timed out" } else { "PASS {name} (1 message)" }
}

type FewJobs = Int where 1 <= it <= 5

// One of the tests' transcripts, and for how long calls on it wait.
type Holdup { test: u8, is_log: Bool, tenths: Tenths }

fn Holdup.test_among(self, tests: TimedTests) -> Int { Int(@test) % tests.size }

fn Holdup.path(self, tests: TimedTests) -> Text {
  "transcripts/t{@test_among(tests)}.{if @is_log { "log" } else { "stderr" }}"
}

pub fn start_timed(tests: TimedTests, jobs: Int) -> HostProcess {
  for at, timed in tests {
    timed.add("t{at}")
    for extension in ["log", "stderr"] { write_file("transcripts/t{at}.{extension}", "stale\n") }
  }

  start_command("tests -d hub.json --timeout 1s -j {jobs}")
}

// How far into the run a holdup begins, in steps of 20 ms.
type Delay = Int where 0 <= it <= 30

// Runs the tests, and returns the lines that are printed. The holdup begins after `delay`, or with
// none, before the bench has done anything.
fn run_held_up(tests: TimedTests, jobs: Int, holdup: Holdup, delay: Delay?) -> List<Text> {
  process = start_timed(tests, jobs)
  if delay is some(steps) { wait(10ms + 20ms * steps) }
  hold_up(holdup.path(tests), 100ms * holdup.tenths)
  _ = process.wait_for_exit(1m)
  process.stdout().lines().map(line => copy line)
}

test "each test gets its own result, however slow the last run's transcripts are to replace" (
  tests: TimedTests,
  jobs: FewJobs,
  holdup: Holdup,
) {
  with_bench(() => {
    lines = run_held_up(tests, jobs, holdup, none)
    for at, timed in tests { expect lines[at] == timed.line_alone("t{at}") }
  })
}

test "a late test never passes, whenever the bench is held up and for however long" (
  tests: TimedTests,
  jobs: FewJobs,
  holdup: Holdup,
  delay: Delay,
) {
  with_bench(() => {
    lines = run_held_up(tests, jobs, holdup, delay)
    for at, timed in tests {
      if timed.is_late() { expect lines[at] == "FAIL t{at}: it timed out" }
    }
  })
}

test "whatever the bench is held up by for one test, the others get their own results" (
  tests: TimedTests,
  jobs: FewJobs,
  holdup: Holdup,
  delay: Delay,
) {
  with_bench(() => {
    lines = run_held_up(tests, jobs, holdup, delay)
    for at, timed in tests {
      if at != holdup.test_among(tests) { expect lines[at] == timed.line_alone("t{at}") }
    }
  })
}
