// Signals that end the bench, and those that suspend it for a while.
import exec { Exec }
import unix { SignalKind }
import server/scenarios { main_host, read_file, run_command, start_command, wait, write_file }
import ../main { add_test, await_ports, count_ports, lost_line, reset, send, with_bench }
import ./holdups { Timed, hold_up, start_timed }

with scenarios

test "after SIGHUP, SIGINT or SIGTERM every test still gets its result" {
  (signal, exit_code) = each((SignalKind.hup, 129), (SignalKind.int, 130), (SignalKind.term, 143))
  with_bench(() => {
    add_test("a_running", [send(reset), :sleep(1h)])
    add_test("b_done", [])
    add_test("c_running", [:sleep(1h)])
    add_test("d_waiting", [])

    process = start_command("tests -d hub.json -j 2")
    wait(1s)
    process.signal(signal)
    expect process.wait_for_exit(1s) == exit_code
    expect process.stdout().lines() == [
      "FAIL a_running: it was interrupted",
      "PASS b_done (0 messages)",
      "FAIL c_running: it was interrupted",
      "FAIL d_waiting: it wasn't run",
      "1 passed, 3 failed",
    ]

    expect read_file("transcripts/a_running.log")
      == "1 > reset port=1\n1 < ack\nFAIL a_running: it was interrupted\n"
  })
}

test "a test with no execute bit waits its turn, and a signal before then keeps it waiting" {
  with_bench(() => {
    for name in ["a", "c"] { write_file("tests/{name}", "#!/bin/sh\n") }
    add_test("b", [:sleep(1h)])
    process = start_command("tests -d hub.json -j 1")
    wait(1s)
    process.signal(:term)
    expect process.wait_for_exit(1s) == 143
    expect process.stdout()
      == "{lost_line("a")}FAIL b: it was interrupted\nFAIL c: it wasn't run\n0 passed, 3 failed\n"
    expect read_file("transcripts/c.log") == "FAIL c: it wasn't run\n"
  })
}

test "a test that a signal keeps from running doesn't keep the last run's transcript" {
  with_bench(() => {
    add_test("a", [:sleep(5s)])
    add_test("b", [:stderr("stale\n")])
    expect run_command("tests -d hub.json").exit_code == 0

    process = start_command("tests -d hub.json -j 1")
    wait(1s)
    process.signal(:term)
    expect process.wait_for_exit(1s) == 143
    expect read_file("transcripts/b.log") == "FAIL b: it wasn't run\n"
    expect read_file("transcripts/b.stderr") == ""
  })
}

test "a signal kills the other tests at once, while the bench is held up for one" {
  with_bench(() => {
    add_test("a", [:sleep(1h)])
    add_test("b", [:sleep(1s), :stderr("stuck\n"), :sleep(1h)])
    process = start_command("tests -d hub.json -j 2")
    wait(500ms)
    expect main_host().edit_disk(disk => disk.stall("transcripts/b.stderr"))
    wait(1s)
    process.signal(:term)
    wait(500ms)
    expect Exec.signals == [:kill]
    _ = main_host().edit_disk(disk => disk.stall(none))
    expect process.wait_for_exit(5s) == 143
    expect process.stdout()
      == "FAIL a: it was interrupted\nFAIL b: it was interrupted\n0 passed, 2 failed\n"
  })
}

test "a test that exits while the bench is suspended is judged by its exit code" {
  with_bench(() => {
    add_test("a_in_time", [:sleep(700ms)])
    add_test("b_late", [:sleep(2s)], code: 3)
    add_test("c_unanswered", [:sleep(700ms), send(count_ports), await_ports, :sleep(100ms)])
    process = start_command("tests -d hub.json --timeout 1s -j 3")
    wait(500ms)
    process.signal(:stop)
    wait(5s)
    process.signal(:cont)
    expect process.wait_for_exit(1m) == 1
    expect process.stdout().lines() == [
      "PASS a_in_time (0 messages)",
      "FAIL b_late: it exited with code 3",
      "FAIL c_unanswered: it timed out",
      "1 passed, 2 failed",
    ]
  })
}

test "a suspension that's over before the time limit excuses no late test" {
  with_bench(() => {
    process = start_timed([Timed { tenths: 12, talks: false }], 1)
    wait(100ms)
    process.signal(:stop)
    wait(100ms)
    process.signal(:cont)
    hold_up("transcripts/t0.stderr", 3s)
    expect process.wait_for_exit(1m) == 1
    expect process.stdout() == "FAIL t0: it timed out\n0 passed, 1 failed\n"
  })
}
