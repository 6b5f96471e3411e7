// What a test's two files hold, and what happens when they can't be written.
import exec { ScriptStep }
import io
import server/scenarios {
  CommandResult, main_host, read_file, run_command, start_command, wait, write_file,
}
import ../main {
  add_test, end_reset, expect_stall, lost_line, reset, send, set_address, with_bench,
}

with scenarios

test "a transcript ends with the part of a message that its test ended in" {
  with_bench(() => {
    add_test("cut", [send(reset), send(reset[..2])])
    expect run_command("tests -d hub.json").exit_code == 1
    expect read_file("transcripts/cut.log") == """
      1 > reset port=1
      1 < ack
      2 > malformed bytes=0300: it is truncated
      FAIL cut: message 2 (starting 0300) is truncated

      """
  })
}

test "all that a test logs is kept, whatever it has sent and however it ends" {
  sent = each(
    concat([reset]),
    concat([set_address]),
    concat([expect_stall]),
    concat([reset[..2]]),
    concat(["unknown"]),
    concat([[0x03, 0x7f, 0x7f]]),
    concat(List.filled(100, reset)),
  )

  (last_sleep, code) = each((0s, 0), (0s, 3), (1h, 0))
  with_bench(() => {
    steps: List<ScriptStep> = [
      :stderr("before\n"),
      send(sent),
      :stderr("at once\n"),
      :sleep(1s),
      :stderr("later\n"),
      :sleep(last_sleep),
    ]

    add_test("a", steps, code)
    _ = run_command("tests -d hub.json")
    expect read_file("transcripts/a.stderr") == "before\nat once\nlater\n"
  })
}

test "the folder for --transcripts is made, with those above it, and the default one isn't" {
  with_bench(() => {
    write_file("tests/lost", "#!/bin/sh\n")
    expect run_command("tests -d hub.json --transcripts out/nightly/1")
      == CommandResult { exit_code: 1, stdout: "{lost_line("lost")}0 passed, 1 failed\n" }
    expect read_file("out/nightly/1/lost.log") == lost_line("lost")
    expect io.exists("out") and not io.exists("transcripts")
  })
}

test "a transcript replaces the last run's" {
  with_bench(() => {
    add_test("good", [:stderr("fresh\n")])
    write_file("logs/good.log", "stale\n".repeat(100))
    write_file("logs/good.stderr", "stale\n".repeat(100))
    expect run_command("tests -d hub.json --transcripts logs").exit_code == 0
    expect read_file("logs/good.log") == "PASS good (0 messages)\n"
    expect read_file("logs/good.stderr") == "fresh\n"
  })
}

test "a test that isn't run replaces its old transcripts too, and other tests' are left alone" {
  with_bench(() => {
    write_file("tests/lost", "#!/bin/sh\n")
    old_log = "1 > count_ports\n1 < ports count=1\nPASS lost (1 message)\n"
    write_file("transcripts/lost.log", old_log.repeat(3))
    write_file("transcripts/lost.stderr", "retrying\n".repeat(20))
    write_file("transcripts/gone.log", "PASS gone (0 messages)\n")
    for options in ["", " -j 1 --timeout 1ms"] {
      expect run_command("tests -d hub.json{options}")
        == CommandResult { exit_code: 1, stdout: "{lost_line("lost")}0 passed, 1 failed\n" }
      expect read_file("transcripts/lost.log") == lost_line("lost")
      expect read_file("transcripts/lost.stderr") == ""
      expect read_file("transcripts/gone.log") == "PASS gone (0 messages)\n"
    }
  })
}

test "an old transcript that can't be emptied is kept, and counts only against its own test" {
  with_bench(() => {
    for name in ["lost", "more"] { write_file("tests/{name}", "#!/bin/sh\n") }
    write_file("transcripts/lost.stderr/kept", "x\n")
    expect run_command("tests -d hub.json") == CommandResult {
      exit_code: 1,
      stdout: "FAIL lost: it couldn't be started: it has no execute bit; "
        + "its transcript couldn't be written: it's a folder\n"
        + "{lost_line("more")}0 passed, 2 failed\n",
    }

    expect read_file("transcripts/lost.stderr/kept") == "x\n"
  })
}

test "a test whose transcript can't be opened fails, and the others still run" {
  with_bench(() => {
    for name in ["a", "b"] { add_test(name, []) }
    write_file("transcripts/a.log/in_the_way", "")
    expect run_command("tests -d hub.json").stdout.lines() == [
      "FAIL a: it wasn't run; its transcript couldn't be written: it's a folder",
      "PASS b (0 messages)",
      "1 passed, 1 failed",
    ]
  })
}

test "a test isn't blamed if the file for its errors can't be opened" {
  with_bench(() => {
    add_test("a", [])
    write_file("transcripts/a.stderr/in_the_way", "")
    line = "FAIL a: it wasn't run; its transcript couldn't be written: it's a folder\n"
    expect run_command("tests -d hub.json").stdout == "{line}0 passed, 1 failed\n"
    expect read_file("transcripts/a.log") == line
  })
}

test "a missing execute bit is still named if the transcript can't be written" {
  with_bench(() => {
    write_file("tests/a", "#!/bin/sh\n")
    write_file("transcripts/a.log/in_the_way", "")
    expect run_command("tests -d hub.json").stdout.lines() == [
      "FAIL a: it couldn't be started: it has no execute bit; "
        + "its transcript couldn't be written: it's a folder",
      "0 passed, 1 failed",
    ]
  })
}

test "a name of 248 bytes leaves room for its transcript's names, and one of 249 doesn't" {
  with_bench(() => {
    (longest, too_long) = ("a".repeat(248), "b".repeat(249))
    for name in [longest, too_long] { write_file("tests/{name}", "#!/bin/sh\n") }
    expect run_command("tests -d hub.json") == CommandResult {
      exit_code: 1,
      stdout: lost_line(longest)
        + "FAIL {too_long}: it couldn't be started: it has no execute bit; "
        + "its transcript couldn't be written: the path or the operation is invalid\n"
        + "0 passed, 2 failed\n",
    }
  })
}

test "a disk that's full for a while fails the test, and leaves no gap in its transcript" {
  with_bench(() => {
    add_test("a", [send(reset), :sleep(2s), send(end_reset), :sleep(2s), send(set_address)])
    process = start_command("tests -d hub.json")
    wait(1s)
    main_host().edit_disk(disk => { disk.free_bytes = 0 })
    wait(2s)
    main_host().edit_disk(disk => { disk.free_bytes = 1 << 20 })
    expect process.wait_for_exit(1m) == 1
    expect process.stdout().starts_with("FAIL a: its transcript couldn't be written: ")
    expect read_file("transcripts/a.log") == "1 > reset port=1\n1 < ack\n"
  })
}

type Mishap = nothing | signal | full_for_a_while | log_blocked | errors_blocked

test "a test's files have just what it did in this run, or its result says that they don't" {
  (mishap, jobs) = (each(Mishap.all), each(1, 3))
  with_bench(() => {
    names = ["a", "b", "c"]
    for name in names {
      add_test(name, [:stderr("one\n"), :sleep(2s), :stderr("two\n"), :sleep(2s)])
      for (extension, blocker) in [("log", Mishap.log_blocked), ("stderr", :errors_blocked)] {
        inside = if name == "b" and mishap == blocker { "/in_the_way" } else { "" }
        write_file("transcripts/{name}.{extension}{inside}", "stale\n")
      }
    }

    process = start_command("tests -d hub.json -j {jobs}")
    wait(1s)
    if mishap is :full_for_a_while {
      main_host().edit_disk(disk => { disk.free_bytes = 0 })
    }

    wait(2s)
    main_host().edit_disk(disk => { disk.free_bytes = 1 << 20 })
    if mishap is :signal { process.signal(:term) }
    _ = process.wait_for_exit(1m)

    for at, name in names {
      line = process.stdout().lines()[at]
      log = read_file("transcripts/{name}.log")
      errors = read_file("transcripts/{name}.stderr")
      expect log != "stale\n" and errors != "stale\n"

      is_affected = match mishap {
        :nothing | :signal => false
        :full_for_a_while => at < jobs
        :log_blocked | :errors_blocked => name == "b"
      }

      expect line.contains("its transcript couldn't be written") == is_affected
      if not is_affected {
        expect log == "{line}\n"
        expect errors == if line.ends_with("it wasn't run") { "" } else { "one\ntwo\n" }
      }
    }
  })
}
