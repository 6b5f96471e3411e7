// These tests run the real main on a simulated machine, with scripts in place of test binaries.
// The ones here are about results, jobs and time limits. Each other subject has a file in
// whole_runs/, which uses the helpers below.
import exec { Exec, Script, ScriptStep }
import file_details
import unix { Process }
import hub/samples { one_port }
import server/scenarios { CommandResult, read_file, run_command, start_command, wait, write_file }

with scenarios

pub fn with_bench(scene: fn()) {
  scenarios.run(main, autostart: false, files: [("hub.json", one_port)], scene)
}

pub fn add_test(name: Str, take steps: List<ScriptStep>, code: Int = 0, mode: u16 = 0o755) {
  write_file("tests/{name}", "")
  file_details.chmod("tests/{name}", mode) catch e { panic("{e}") }
  Exec.register("tests/{name}", Script { steps, code })
}

pub fn send(bytes: [u8]) -> ScriptStep { :stdout(copy (bytes.utf8() else panic("they're ASCII"))) }

pub const reset: [u8] = [0x03, 0, 1, 1]
pub const end_reset: [u8] = [0x04, 0, 1, 1]
pub const set_address: [u8] = [0x05, 0, 2, 1, 5]
pub const expect_stall: [u8] = [0x20, 0, 0]
pub const count_ports: [u8] = [0x01, 0, 0]

// A reply that `count_ports` gets ends with these bytes.
pub const await_ports: ScriptStep = :read_until("\u{0}\u{1}\u{1}")

// The result of a test that has lost its execute bit.
pub fn lost_line(name: Str) -> Text {
  "FAIL {name}: it couldn't be started: it has no execute bit\n"
}

// Runs a command that has to be refused, and returns what it says.
pub fn refusal(arguments: Str) -> Text {
  finished = run_command(arguments)
  expect finished.exit_code == 2 and finished.stdout == ""
  finished.stderr
}

test "a passing test gets a line and a transcript" {
  with_bench(() => {
    add_test("good", [send(reset), send(end_reset), :stderr("hello\n"), send(set_address)])
    expect run_command("tests -d hub.json")
      == CommandResult { stdout: "PASS good (3 messages)\n1 passed, 0 failed\n" }
    expect read_file("transcripts/good.stderr") == "hello\n"
    expect read_file("transcripts/good.log") == """
      1 > reset port=1
      1 < ack
      2 > end_reset port=1
      2 < ack
      3 > set_address port=1 address=5
      3 < ack
      PASS good (3 messages)

      """
  })
}

test "each way to fail gives one line, in the order of the names" {
  with_bench(() => {
    add_test("a_hangs", [send(reset), :sleep(1h)])
    add_test("b_skips_reset", [send(set_address), send(end_reset)])
    add_test("c_exits", [], code: 3)
    add_test("d_prints", [:stdout("hello"), :read_to_end])
    add_test("e_truncates", [send(reset), send(reset[..3])])
    add_test("f_passes", [])
    add_test("g_only_expects", [send(expect_stall)])
    add_test("h_expects_in_vain", [send(expect_stall), send(reset)])

    finished = run_command("tests -d hub.json")
    expect finished.exit_code == 1
      and finished.stdout.lines() == [
        "FAIL a_hangs: it timed out",
        "FAIL b_skips_reset: message 1 (set_address port=1 address=5) was stalled: "
          + "the port hasn't been reset",
        "FAIL c_exits: it exited with code 3",
        "FAIL d_prints: message 1 (starting 68656c) has an unknown code",
        "FAIL e_truncates: message 2 (starting 030001) is truncated",
        "PASS f_passes (0 messages)",
        "FAIL g_only_expects: message 1 (expect_stall) has no message after it",
        "FAIL h_expects_in_vain: message 2 (reset port=1) was accepted, but a stall was expected",
        "1 passed, 7 failed",
      ]
  })
}

test "names are ordered by their bytes" {
  with_bench(() => {
    for name in ["a2", "a10", "_x", "B"] { write_file("tests/{name}", "#!/bin/sh\n") }
    lines = ["B", "_x", "a10", "a2"].map(name => lost_line(name)).join("")
    expect run_command("tests -d hub.json -j 4")
      == CommandResult { exit_code: 1, stdout: "{lines}0 passed, 4 failed\n" }
  })
}

test "tests run side by side, up to --jobs, and can all take the same address" {
  with_bench(() => {
    for number in 0..6 {
      add_test("t{number}", [send(reset), send(end_reset), send(set_address), :sleep(1m)])
    }

    // The time limit starts with each test, and not with the run.
    began = Clock.monotonic()
    expect run_command("tests -d hub.json -j 3 --timeout 70s").stdout
      .ends_with("6 passed, 0 failed\n")
    expect 2m <= Clock.monotonic() - began < 3m
  })
}

test "by default, one test runs for each CPU" {
  with_bench(() => {
    cpus = Process.cpu_count()
    expect cpus > 1
    (count, rounds) = each((cpus, 1), (cpus + 1, 2))
    for number in 0..count { add_test("t{number}", [:sleep(5s)]) }

    began = Clock.monotonic()
    expect run_command("tests -d hub.json").exit_code == 0
    expect 5s * rounds <= Clock.monotonic() - began < 5s * rounds + 1s
  })
}

test "a test has all of its time limit and no more, and one failure fails the run" {
  (option, limit) = each(("", 10s), (" --timeout 2m", 2m))
  with_bench(() => {
    for name in ["a", "b"] { add_test(name, [:sleep(limit - 100ms)]) }

    // Messages don't earn a test more time.
    add_test("c", [:sleep(limit / 2), send(reset), :sleep(limit / 2 + 100ms)])
    expect run_command("tests -d hub.json{option}") == CommandResult {
      exit_code: 1,
      stdout: "PASS a (0 messages)\nPASS b (0 messages)\nFAIL c: it timed out\n2 passed, 1 failed\n",
    }
  })
}

test "a result is printed while later tests still run" {
  with_bench(() => {
    add_test("a", [])
    add_test("b", [:sleep(5s)])
    add_test("c", [])
    process = start_command("tests -d hub.json -j 3")
    wait(1s)
    expect process.stdout() == "PASS a (0 messages)\n"
    expect process.wait_for_exit(1m) == 0
  })
}

test "a burst of messages is answered in many batches, and none is lost" {
  with_bench(() => {
    burst = concat(List.filled(100, reset))
    add_test("burst", [send(burst), :sleep(1s), send(burst), send(set_address)])
    expect run_command("tests -d hub.json").stdout.starts_with("FAIL burst: message 201 ")
    expect read_file("transcripts/burst.log")?.lines().size == 2 * 201 + 1
  })
}

test "a reader that goes away stops the run" {
  with_bench(() => {
    add_test("a", [:sleep(1s)])
    add_test("b", [:sleep(1h)])
    process = start_command("tests -d hub.json --timeout 2h")
    process.close_output()
    expect process.wait_for_exit(1m) == 2
  })
}

test "whatever fails, each test gets one result, and a pass has its whole transcript" {
  with_bench(() => {
    add_test("a", [send(reset), :sleep(1s), send(end_reset)])
    add_test("b", [send(set_address)])
    add_test("c", [:sleep(1h)])

    // A run that's killed can't report anything.
    finished = simulate(except: [:crash, :power_loss], () => run_command("tests -d hub.json -j 2"))
    if finished.exit_code == 2 {
      // Either the run never began, or it says that its results couldn't be printed.
      expect finished.stdout == "" or finished.stderr.starts_with("hubbench: standard output: ")
      return
    }

    lines = finished.stdout.lines()
    expect finished.exit_code == 1 and lines.size == 4
    expect lines[1].starts_with("FAIL b: ") and lines[2].starts_with("FAIL c: ")
    if not lines[0].starts_with("FAIL a: ") {
      expect lines[0] == "PASS a (2 messages)"
      expect read_file("transcripts/a.log")?.lines().size == 5
    }
  })
}
