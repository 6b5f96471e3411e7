// These tests run the real main on a simulated machine, with scripts in place of test binaries.
// The ones here are about results, jobs and time limits. Each other subject has a file in
// whole_runs/, which uses the helpers below.
import exec { Exec, Script, ScriptStep }
import file_details
import unix { Process, SignalKind }
import server/scenarios {
  CommandResult, HostProcess, main_host, read_file, run_command, start_command, wait, write_file,
}
import hub/samples { one_port }

with scenarios

pub fn with_bench(scene: fn()) {
  scenarios.run(main, autostart: false, files: [("hub.json", one_port)], scene)
}

pub fn add_test(name: Str, take steps: List<ScriptStep>, code: Int = 0, mode: u16 = 0o755) {
  write_file("tests/{name}", "")
  file_details.chmod("tests/{name}", mode) catch e { panic("{e}") }
  Exec.register("tests/{name}", Script { steps, code })
}

fn send(bytes: [u8]) -> ScriptStep { :stdout(copy (bytes.utf8() else panic("they're ASCII"))) }

const reset: [u8] = [0x03, 0, 1, 1]
const end_reset: [u8] = [0x04, 0, 1, 1]
const set_address: [u8] = [0x05, 0, 2, 1, 5]
const expect_stall: [u8] = [0x20, 0, 0]
const count_ports: [u8] = [0x01, 0, 0]

// A reply that `count_ports` gets ends with these bytes.
const await_ports: ScriptStep = :read_until("\u{0}\u{1}\u{1}")

// The result of a test that has lost its execute bit.
pub fn lost_line(name: Str) -> Text {
  "FAIL {name}: it couldn't be started: it has no execute bit\n"
}

// Runs a command that has to be refused, and returns what it says.
pub fn refusal(arguments: Str) -> Text {
  finished = run_command(arguments)
  expect finished.exit_code == 2 and finished.stdout == ""
  finished.stderr
}

test "a passing test gets a line and a transcript" {
  with_bench(() => {
    add_test("good", [send(reset), send(end_reset), :stderr("hello\n"), send(set_address)])
    expect run_command("tests -d hub.json")
      == CommandResult { stdout: "PASS good (3 messages)\n1 passed, 0 failed\n" }
    expect read_file("transcripts/good.stderr") == "hello\n"
    expect read_file("transcripts/good.log") == """
      1 > reset port=1
      1 < ack
      2 > end_reset port=1
      2 < ack
      3 > set_address port=1 address=5
      3 < ack
      PASS good (3 messages)

      """
  })
}

test "each way to fail gives one line, in the order of the names" {
  with_bench(() => {
    add_test("a_hangs", [send(reset), :sleep(1h)])
    add_test("b_skips_reset", [send(set_address), send(end_reset)])
    add_test("c_exits", [], code: 3)
    add_test("d_prints", [:stdout("hello"), :read_to_end])
    add_test("e_truncates", [send(reset), send(reset[..3])])
    add_test("f_passes", [])
    add_test("g_only_expects", [send(expect_stall)])
    add_test("h_expects_in_vain", [send(expect_stall), send(reset)])

    finished = run_command("tests -d hub.json")
    expect finished.exit_code == 1
      and finished.stdout.lines() == [
        "FAIL a_hangs: it timed out",
        "FAIL b_skips_reset: message 1 (set_address port=1 address=5) was stalled: "
          + "the port hasn't been reset",
        "FAIL c_exits: it exited with code 3",
        "FAIL d_prints: message 1 (starting 68656c) has an unknown code",
        "FAIL e_truncates: message 2 (starting 030001) is truncated",
        "PASS f_passes (0 messages)",
        "FAIL g_only_expects: message 1 (expect_stall) has no message after it",
        "FAIL h_expects_in_vain: message 2 (reset port=1) was accepted, but a stall was expected",
        "1 passed, 7 failed",
      ]
  })
}

test "tests run side by side, up to --jobs, and can all take the same address" {
  with_bench(() => {
    for number in 0..6 {
      add_test("t{number}", [send(reset), send(end_reset), send(set_address), :sleep(1m)])
    }

    // The time limit starts with each test, and not with the run.
    began = Clock.monotonic()
    expect run_command("tests -d hub.json -j 3 --timeout 70s").stdout
      .ends_with("6 passed, 0 failed\n")
    expect 2m <= Clock.monotonic() - began < 3m
  })
}

test "by default, one test runs for each CPU" {
  with_bench(() => {
    cpus = Process.cpu_count()
    expect cpus > 1
    (count, rounds) = each((cpus, 1), (cpus + 1, 2))
    for number in 0..count { add_test("t{number}", [:sleep(5s)]) }

    began = Clock.monotonic()
    expect run_command("tests -d hub.json").exit_code == 0
    expect 5s * rounds <= Clock.monotonic() - began < 5s * rounds + 1s
  })
}

test "a test has all of its time limit and no more, and one failure fails the run" {
  (option, limit) = each(("", 10s), (" --timeout 2m", 2m))
  with_bench(() => {
    for name in ["a", "b"] { add_test(name, [:sleep(limit - 100ms)]) }

    // Messages don't earn a test more time.
    add_test("c", [:sleep(limit / 2), send(reset), :sleep(limit / 2 + 100ms)])
    expect run_command("tests -d hub.json{option}") == CommandResult {
      exit_code: 1,
      stdout: "PASS a (0 messages)\nPASS b (0 messages)\nFAIL c: it timed out\n2 passed, 1 failed\n",
    }
  })
}

test "a result is printed while later tests still run" {
  with_bench(() => {
    add_test("a", [])
    add_test("b", [:sleep(5s)])
    add_test("c", [])
    process = start_command("tests -d hub.json -j 3")
    wait(1s)
    expect process.stdout() == "PASS a (0 messages)\n"
    expect process.wait_for_exit(1m) == 0
  })
}

test "a test with no execute bit waits its turn, and a signal before then keeps it waiting" {
  with_bench(() => {
    for name in ["a", "c"] { write_file("tests/{name}", "#!/bin/sh\n") }
    add_test("b", [:sleep(1h)])
    process = start_command("tests -d hub.json -j 1")
    wait(1s)
    process.signal(:term)
    expect process.wait_for_exit(1s) == 143
    expect process.stdout()
      == "{lost_line("a")}FAIL b: it was interrupted\nFAIL c: it wasn't run\n0 passed, 3 failed\n"
    expect read_file("transcripts/c.log") == "FAIL c: it wasn't run\n"
  })
}

test "a missing execute bit is still named if the transcript can't be written" {
  with_bench(() => {
    write_file("tests/a", "#!/bin/sh\n")
    write_file("transcripts/a.log/in_the_way", "")
    expect run_command("tests -d hub.json").stdout.lines() == [
      "FAIL a: it couldn't be started: it has no execute bit; "
        + "its transcript couldn't be written: it's a folder",
      "0 passed, 1 failed",
    ]
  })
}

test "a transcript replaces the last run's" {
  with_bench(() => {
    add_test("good", [:stderr("fresh\n")])
    write_file("logs/good.log", "stale\n".repeat(100))
    write_file("logs/good.stderr", "stale\n".repeat(100))
    expect run_command("tests -d hub.json --transcripts logs").exit_code == 0
    expect read_file("logs/good.log") == "PASS good (0 messages)\n"
    expect read_file("logs/good.stderr") == "fresh\n"
  })
}

test "a test that isn't run replaces its old transcripts too, and other tests' are left alone" {
  with_bench(() => {
    write_file("tests/lost", "#!/bin/sh\n")
    old_log = "1 > count_ports\n1 < ports count=1\nPASS lost (1 message)\n"
    write_file("transcripts/lost.log", old_log.repeat(3))
    write_file("transcripts/lost.stderr", "retrying\n".repeat(20))
    write_file("transcripts/gone.log", "PASS gone (0 messages)\n")
    for options in ["", " -j 1 --timeout 1ms"] {
      expect run_command("tests -d hub.json{options}")
        == CommandResult { exit_code: 1, stdout: "{lost_line("lost")}0 passed, 1 failed\n" }
      expect read_file("transcripts/lost.log") == lost_line("lost")
      expect read_file("transcripts/lost.stderr") == ""
      expect read_file("transcripts/gone.log") == "PASS gone (0 messages)\n"
    }
  })
}

test "an old transcript that can't be emptied is kept, and counts only against its own test" {
  with_bench(() => {
    for name in ["lost", "more"] { write_file("tests/{name}", "#!/bin/sh\n") }
    write_file("transcripts/lost.stderr/kept", "x\n")
    expect run_command("tests -d hub.json") == CommandResult {
      exit_code: 1,
      stdout: "FAIL lost: it couldn't be started: it has no execute bit; "
        + "its transcript couldn't be written: it's a folder\n"
        + "{lost_line("more")}0 passed, 2 failed\n",
    }

    expect read_file("transcripts/lost.stderr/kept") == "x\n"
  })
}

test "a test whose transcript can't be opened fails, and the others still run" {
  with_bench(() => {
    for name in ["a", "b"] { add_test(name, []) }
    write_file("transcripts/a.log/in_the_way", "")
    expect run_command("tests -d hub.json").stdout.lines() == [
      "FAIL a: it wasn't run; its transcript couldn't be written: it's a folder",
      "PASS b (0 messages)",
      "1 passed, 1 failed",
    ]
  })
}

test "a test that a signal keeps from running doesn't keep the last run's transcript" {
  with_bench(() => {
    add_test("a", [:sleep(5s)])
    add_test("b", [:stderr("stale\n")])
    expect run_command("tests -d hub.json").exit_code == 0

    process = start_command("tests -d hub.json -j 1")
    wait(1s)
    process.signal(:term)
    expect process.wait_for_exit(1s) == 143
    expect read_file("transcripts/b.log") == "FAIL b: it wasn't run\n"
    expect read_file("transcripts/b.stderr") == ""
  })
}

test "a test isn't blamed if the file for its errors can't be opened" {
  with_bench(() => {
    add_test("a", [])
    write_file("transcripts/a.stderr/in_the_way", "")
    line = "FAIL a: it wasn't run; its transcript couldn't be written: it's a folder\n"
    expect run_command("tests -d hub.json").stdout == "{line}0 passed, 1 failed\n"
    expect read_file("transcripts/a.log") == line
  })
}

test "a transcript ends with the part of a message that its test ended in" {
  with_bench(() => {
    add_test("cut", [send(reset), send(reset[..2])])
    expect run_command("tests -d hub.json").exit_code == 1
    expect read_file("transcripts/cut.log") == """
      1 > reset port=1
      1 < ack
      2 > malformed bytes=0300: it is truncated
      FAIL cut: message 2 (starting 0300) is truncated

      """
  })
}

test "a disk that's full for a while fails the test, and leaves no gap in its transcript" {
  with_bench(() => {
    add_test("a", [send(reset), :sleep(2s), send(end_reset), :sleep(2s), send(set_address)])
    process = start_command("tests -d hub.json")
    wait(1s)
    main_host().edit_disk(disk => { disk.free_bytes = 0 })
    wait(2s)
    main_host().edit_disk(disk => { disk.free_bytes = 1 << 20 })
    expect process.wait_for_exit(1m) == 1
    expect process.stdout().starts_with("FAIL a: its transcript couldn't be written: ")
    expect read_file("transcripts/a.log") == "1 > reset port=1\n1 < ack\n"
  })
}

type Trouble = nothing | signal | full_for_a_while | log_blocked | errors_blocked

test "a test's files have just what it did in this run, or its result says that they don't" {
  (trouble, jobs) = (each(Trouble.all), each(1, 3))
  with_bench(() => {
    names = ["a", "b", "c"]
    for name in names {
      add_test(name, [:stderr("one\n"), :sleep(2s), :stderr("two\n"), :sleep(2s)])
      for (extension, blocker) in [("log", Trouble.log_blocked), ("stderr", :errors_blocked)] {
        inside = if name == "b" and trouble == blocker { "/in_the_way" } else { "" }
        write_file("transcripts/{name}.{extension}{inside}", "stale\n")
      }
    }

    process = start_command("tests -d hub.json -j {jobs}")
    wait(1s)
    if trouble is :full_for_a_while {
      main_host().edit_disk(disk => { disk.free_bytes = 0 })
    }

    wait(2s)
    main_host().edit_disk(disk => { disk.free_bytes = 1 << 20 })
    if trouble is :signal { process.signal(:term) }
    _ = process.wait_for_exit(1m)

    for at, name in names {
      line = process.stdout().lines()[at]
      log = read_file("transcripts/{name}.log")
      errors = read_file("transcripts/{name}.stderr")
      expect log != "stale\n" and errors != "stale\n"

      is_troubled = match trouble {
        :nothing | :signal => false
        :full_for_a_while => at < jobs
        :log_blocked | :errors_blocked => name == "b"
      }

      expect line.contains("its transcript couldn't be written") == is_troubled
      if not is_troubled {
        expect log == "{line}\n"
        expect errors == if line.ends_with("it wasn't run") { "" } else { "one\ntwo\n" }
      }
    }
  })
}

test "all that a test logs is kept, whatever it has sent and however it ends" {
  sent = each(
    concat([reset]),
    concat([set_address]),
    concat([expect_stall]),
    concat([reset[..2]]),
    concat(["unknown"]),
    concat([[0x03, 0x7f, 0x7f]]),
    concat(List.filled(100, reset)),
  )

  (last_sleep, code) = each((0s, 0), (0s, 3), (1h, 0))
  with_bench(() => {
    steps: List<ScriptStep> = [
      :stderr("before\n"),
      send(sent),
      :stderr("at once\n"),
      :sleep(1s),
      :stderr("later\n"),
      :sleep(last_sleep),
    ]

    add_test("a", steps, code)
    _ = run_command("tests -d hub.json")
    expect read_file("transcripts/a.stderr") == "before\nat once\nlater\n"
  })
}

test "a burst of messages is answered over many turns, and none is lost" {
  with_bench(() => {
    burst = concat(List.filled(100, reset))
    add_test("burst", [send(burst), :sleep(1s), send(burst), send(set_address)])
    expect run_command("tests -d hub.json").stdout.starts_with("FAIL burst: message 201 ")
    expect read_file("transcripts/burst.log")?.lines().size == 2 * 201 + 1
  })
}

test "after SIGHUP, SIGINT or SIGTERM every test still gets its result" {
  (signal, exit_code) = each((SignalKind.hup, 129), (SignalKind.int, 130), (SignalKind.term, 143))
  with_bench(() => {
    add_test("a_running", [send(reset), :sleep(1h)])
    add_test("b_done", [])
    add_test("c_running", [:sleep(1h)])
    add_test("d_waiting", [])

    process = start_command("tests -d hub.json -j 2")
    wait(1s)
    process.signal(signal)
    expect process.wait_for_exit(1s) == exit_code
    expect process.stdout().lines() == [
      "FAIL a_running: it was interrupted",
      "PASS b_done (0 messages)",
      "FAIL c_running: it was interrupted",
      "FAIL d_waiting: it wasn't run",
      "1 passed, 3 failed",
    ]

    expect read_file("transcripts/a_running.log")
      == "1 > reset port=1\n1 < ack\nFAIL a_running: it was interrupted\n"
  })
}

test "a reader that goes away stops the run" {
  with_bench(() => {
    add_test("a", [:sleep(1s)])
    add_test("b", [:sleep(1h)])
    process = start_command("tests -d hub.json --timeout 2h")
    process.close_output()
    expect process.wait_for_exit(1m) == 2
  })
}

test "whatever fails, each test gets one result, and a pass has its whole transcript" {
  with_bench(() => {
    add_test("a", [send(reset), :sleep(1s), send(end_reset)])
    add_test("b", [send(set_address)])
    add_test("c", [:sleep(1h)])

    // A run that's killed can't report anything.
    finished = simulate(except: [:crash, :power_loss], () => run_command("tests -d hub.json -j 2"))
    if finished.exit_code == 2 {
      // Either the run never began, or it says that its results couldn't be printed.
      expect finished.stdout == "" or finished.stderr.starts_with("hubbench: standard output: ")
      return
    }

    lines = finished.stdout.lines()
    expect finished.exit_code == 1 and lines.size == 4
    expect lines[1].starts_with("FAIL b: ") and lines[2].starts_with("FAIL c: ")
    if not lines[0].starts_with("FAIL a: ") {
      expect lines[0] == "PASS a (2 messages)"
      expect read_file("transcripts/a.log")?.lines().size == 5
    }
  })
}

// Calls on the file wait until the time is over, as they do while a huge one is being emptied.
fn stall(path: Str, time: Duration) {
  expect main_host().edit_disk(disk => disk.stall(path))
  wait(time)
  _ = main_host().edit_disk(disk => disk.stall(none))
}

test "a transcript that takes long to empty changes no verdict" {
  with_bench(() => {
    add_test("a_late", [:sleep(400ms)])
    add_test("b_good", [:sleep(50ms), send(count_ports), await_ports])
    add_test("c", [])
    write_file("transcripts/c.stderr", "y\n".repeat(100))

    process = start_command("tests -d hub.json -j 4 --timeout 300ms")
    stall("transcripts/c.stderr", 2s)
    expect process.wait_for_exit(1m) == 1
    expect process.stdout().lines() == [
      "FAIL a_late: it timed out",
      "PASS b_good (1 message)",
      "PASS c (0 messages)",
      "2 passed, 1 failed",
    ]

    expect read_file("transcripts/c.stderr") == ""
  })
}

// A test that sends a message halfway through its time, and waits for the reply if it's to `talk`.
// With a limit of 1 s, it's well in time or well past it.
type Tenths = Int where 0 <= it <= 30
type Timed { tenths: Tenths, talks: Bool } where not (9 <= tenths <= 10)
type TimedTests = List<Timed> where 1 <= it.size <= 5

fn Timed.add(self, name: Str) {
  half = 50ms * @tenths
  reply: List<ScriptStep> = if @talks { [await_ports] } else { [] }
  add_test(name, [:sleep(half), send(count_ports), :stderr("halfway\n")] + reply + [:sleep(half)])
}

fn Timed.is_late(self) -> Bool { @tenths > 10 }

fn Timed.line_alone(self, name: Str) -> Text {
  if @is_late() { "FAIL {name}: it timed out" } else { "PASS {name} (1 message)" }
}

type FewJobs = Int where 1 <= it <= 5

// One of the tests' transcripts, and for how long calls on it wait.
type Holdup { test: u8, is_log: Bool, tenths: Tenths }

fn Holdup.test_among(self, tests: TimedTests) -> Int { Int(@test) % tests.size }

fn Holdup.path(self, tests: TimedTests) -> Text {
  "transcripts/t{@test_among(tests)}.{if @is_log { "log" } else { "stderr" }}"
}

fn start_timed(tests: TimedTests, jobs: Int) -> HostProcess {
  for at, timed in tests {
    timed.add("t{at}")
    for extension in ["log", "stderr"] { write_file("transcripts/t{at}.{extension}", "stale\n") }
  }

  start_command("tests -d hub.json --timeout 1s -j {jobs}")
}

test "each test gets its own result, however slow the last run's transcripts are to replace" (
  tests: TimedTests,
  jobs: FewJobs,
  holdup: Holdup,
) {
  with_bench(() => {
    process = start_timed(tests, jobs)
    stall(holdup.path(tests), 100ms * holdup.tenths)
    _ = process.wait_for_exit(1m)
    for at, timed in tests {
      expect process.stdout().lines()[at] == timed.line_alone("t{at}")
    }
  })
}

test "a late test never passes, whenever the bench is held up and for however long" (
  tests: TimedTests,
  jobs: FewJobs,
  holdup: Holdup,
  tenths_before: Tenths,
) {
  with_bench(() => {
    process = start_timed(tests, jobs)
    wait(10ms + 20ms * tenths_before)
    stall(holdup.path(tests), 100ms * holdup.tenths)
    _ = process.wait_for_exit(1m)
    for at, timed in tests {
      if timed.is_late() {
        expect process.stdout().lines()[at] == "FAIL t{at}: it timed out"
      }
    }
  })
}

test "whatever the bench is held up by for one test, the others get their own results" (
  tests: TimedTests,
  jobs: FewJobs,
  holdup: Holdup,
  tenths_before: Tenths,
) {
  with_bench(() => {
    process = start_timed(tests, jobs)
    wait(10ms + 20ms * tenths_before)
    stall(holdup.path(tests), 100ms * holdup.tenths)
    _ = process.wait_for_exit(1m)
    for at, timed in tests {
      if at != holdup.test_among(tests) {
        expect process.stdout().lines()[at] == timed.line_alone("t{at}")
      }
    }
  })
}

test "a signal kills the other tests at once, while the bench is held up for one" {
  with_bench(() => {
    add_test("a", [:sleep(1h)])
    add_test("b", [:sleep(1s), :stderr("stuck\n"), :sleep(1h)])
    process = start_command("tests -d hub.json -j 2")
    wait(500ms)
    expect main_host().edit_disk(disk => disk.stall("transcripts/b.stderr"))
    wait(1s)
    process.signal(:term)
    wait(500ms)
    expect Exec.signals == [:kill]
    _ = main_host().edit_disk(disk => disk.stall(none))
    expect process.wait_for_exit(5s) == 143
    expect process.stdout()
      == "FAIL a: it was interrupted\nFAIL b: it was interrupted\n0 passed, 2 failed\n"
  })
}

test "a test that exits while the bench is suspended is judged by its exit code" {
  with_bench(() => {
    add_test("a_in_time", [:sleep(700ms)])
    add_test("b_late", [:sleep(2s)], code: 3)
    add_test("c_unanswered", [:sleep(700ms), send(count_ports), await_ports, :sleep(100ms)])
    process = start_command("tests -d hub.json --timeout 1s -j 3")
    wait(500ms)
    process.signal(:stop)
    wait(5s)
    process.signal(:cont)
    expect process.wait_for_exit(1m) == 1
    expect process.stdout().lines() == [
      "PASS a_in_time (0 messages)",
      "FAIL b_late: it exited with code 3",
      "FAIL c_unanswered: it timed out",
      "1 passed, 2 failed",
    ]
  })
}

test "a suspension that's over before the time limit excuses no late test" {
  with_bench(() => {
    process = start_timed([Timed { tenths: 12, talks: false }], 1)
    wait(100ms)
    process.signal(:stop)
    wait(100ms)
    process.signal(:cont)
    stall("transcripts/t0.stderr", 3s)
    expect process.wait_for_exit(1m) == 1
    expect process.stdout() == "FAIL t0: it timed out\n0 passed, 1 failed\n"
  })
}
