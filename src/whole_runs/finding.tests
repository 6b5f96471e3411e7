// Which files in the folder are tests, and what becomes of those that have no execute bit.
import exec { Exec, Script }
import file_details
import io
import server/scenarios {
  CommandResult, main_host, read_file, run_command, start_command, wait, write_file,
}
import ../main { add_test, lost_line, refusal, with_bench }

with scenarios

fn skipped_line(name: Str) -> Text {
  "hubbench: skipping {name}, which isn't an executable file\n"
}

test "a file that isn't a program is skipped aloud, and a subfolder silently" {
  with_bench(() => {
    add_test("good", [])
    write_file("tests/good.c", "")
    write_file("tests/lib/helper", "")
    expect run_command("tests -d hub.json") == CommandResult {
      stdout: "PASS good (0 messages)\n1 passed, 0 failed\n",
      stderr: "hubbench: skipping good.c, which isn't an executable file\n",
    }
  })
}

// The first 18 bytes of an ELF file. The last two say what kind of file it is.
fn elf(low: u8, high: u8 = 0) -> List<u8> {
  concat(["\u{7f}ELF", [2, 1, 1, 0, 0, 0, 0, 0, 0, 0, 0, 0], [low, high]])
}

test "a script that has lost its execute bit fails the run" {
  with_bench(() => {
    add_test("good", [])
    write_file("tests/lost", "#!/bin/sh\nexit 1\n")
    line = "FAIL lost: it couldn't be started: it has no execute bit\n"
    expect run_command("tests -d hub.json") == CommandResult {
      exit_code: 1,
      stdout: "PASS good (0 messages)\n{line}1 passed, 1 failed\n",
    }

    expect read_file("transcripts/lost.log") == line and read_file("transcripts/lost.stderr") == ""
  })
}

test "a folder whose only test has no execute bit exits with 1, whatever its subfolders hold" {
  with_bench(() => {
    write_file("tests/lost", "#!/bin/sh\nexit 0\n")
    if each(false, true) { write_file("tests/lib/helper.sh", "#!/bin/sh\n") }
    expect run_command("tests -d hub.json")
      == CommandResult { exit_code: 1, stdout: "{lost_line("lost")}0 passed, 1 failed\n" }
  })
}

test "compiled tests with no execute bit fail too, and their sources are skipped" {
  with_bench(() => {
    write_file("tests/reset_pie", elf(3) + [0x3e, 0])
    write_file("tests/address", elf(2) + [0x3e, 0])
    write_file("tests/enumerate.py", "#!/usr/bin/env python3\n")
    write_file("tests/address.c", "#include <stdio.h>\n")
    lines = ["address", "enumerate.py", "reset_pie"].map(name => lost_line(name)).join("")
    expect run_command("tests -d hub.json -j 2") == CommandResult {
      exit_code: 1,
      stdout: "{lines}0 passed, 3 failed\n",
      stderr: skipped_line("address.c"),
    }
  })
}

test "object files and core dumps aren't tests" {
  with_bench(() => {
    write_file("tests/address.o", elf(1) + [0x3e, 0])
    write_file("tests/core", elf(4) + [0x3e, 0])
    write_file("tests/address.c", "#include <stdio.h>\n")
    expect refusal("tests -d hub.json").ends_with("hubbench: tests has no test binaries\n")
  })
}

test "a script is known by its very first two bytes" {
  with_bench(() => {
    files = [
      ("a", ""),
      ("b", "#"),
      ("c", "#!"),
      ("d", " #!/bin/sh\n"),
      ("e", "# notes\n#!/bin/sh\n"),
    ]
    for (name, text) in files { write_file("tests/{name}", text) }
    expect run_command("tests -d hub.json") == CommandResult {
      exit_code: 1,
      stdout: "{lost_line("c")}0 passed, 1 failed\n",
      stderr: ["a", "b", "d", "e"].map(name => skipped_line(name)).join(""),
    }
  })
}

test "an ELF program is known by all four bytes of its mark, and both of its kind" {
  with_bench(() => {
    write_file("tests/cut", elf(2)[..17])
    write_file("tests/exact", elf(2))
    write_file("tests/high", elf(2, 1))
    write_file("tests/magic", elf(2)[..4])
    write_file("tests/other", elf(2).replace("ELF", "ELG"))
    expect run_command("tests -d hub.json") == CommandResult {
      exit_code: 1,
      stdout: "{lost_line("exact")}0 passed, 1 failed\n",
      stderr: ["cut", "high", "magic", "other"].map(name => skipped_line(name)).join(""),
    }
  })
}

type Mark = Int where 0 <= it < 4
type ElfKind = u8 where it <= 4

type Contents =
  | script(rest: List<u8>)
  | source(rest: List<u8>)
  | elf(kind: ElfKind, middle: [u8; 12], rest: List<u8>)
  | elf_with_wrong_mark(Mark)

fn Contents.bytes(self) -> List<u8> {
  match self {
    :script(rest) => concat(["#!", rest])
    :source(rest) => concat(["#include", rest])
    :elf(kind, middle, rest) => concat(["\u{7f}ELF", middle, [kind, 0], rest])
    :elf_with_wrong_mark(at) => {
      var bytes = elf(2)
      bytes[at] += 1
      bytes
    }
  }
}

table Rights | mode: u16 {
  executable | 0o755
  readable   | 0o644
  unreadable | 0o200
}

type Entry { contents: Contents, rights: Rights, is_linked: Bool }
type Entries = List<Entry> where it.size <= 6

fn link(at: Str, to: Str) {
  file_details.make_symlink_below(io.Folder.open_to_edit("."), at, to)
}

test "each program in a folder is run or fails the run, and no other file counts" (
  entries: Entries,
) {
  with_bench(() => {
    add_test("good", [])
    var stdout = "PASS good (0 messages)\n", stderr = "", passed = 1, failed = 0
    var logs = List<(Text, Text)>()
    for at, entry in entries {
      name = "t{at}"
      folder = if entry.is_linked { "built" } else { "tests" }
      write_file("{folder}/{name}", entry.contents.bytes())
      file_details.chmod("./{folder}/{name}", entry.rights.mode) catch e { panic("{e}") }
      if entry.is_linked {
        link("tests/{name}", "../built/{name}") catch e { panic("{e}") }
      }

      // Any of them would pass, if it were run.
      Exec.register("tests/{name}", Script {})

      if entry.rights is :executable {
        stdout.add("PASS {name} (0 messages)\n")
        passed += 1
      } else if entry.rights is :unreadable or entry.contents is :script(_) | :elf(2 | 3, _, _) {
        stdout.add(lost_line(name))
        failed += 1
        logs.push((name, lost_line(name)))
        for extension in ["log", "stderr"] { write_file("transcripts/{name}.{extension}", "stale") }
      } else {
        stderr.add(skipped_line(name))
      }
    }

    expect run_command("tests -d hub.json -j 2") == CommandResult {
      exit_code: if failed == 0 { 0 } else { 1 },
      stdout: "{stdout}{passed} passed, {failed} failed\n",
      stderr,
    }

    for (name, line) in logs {
      expect read_file("transcripts/{name}.log") == line
      expect read_file("transcripts/{name}.stderr") == ""
    }
  })
}

test "a test that's found with no execute bit isn't run, even if it has one by its turn" {
  with_bench(() => {
    add_test("a", [:sleep(2s)])
    write_file("tests/b", "#!/bin/sh\n")
    process = start_command("tests -d hub.json -j 1")
    wait(1s)
    add_test("b", [])
    expect process.wait_for_exit(1m) == 1
    expect process.stdout() == "PASS a (0 messages)\n{lost_line("b")}1 passed, 1 failed\n"
  })
}

test "a file that anyone may execute gets a result, even if its name is hidden" {
  with_bench(() => {
    add_test("good", [])
    add_test(".odd", [], code: 3, mode: each(0o700, 0o500, 0o100, 0o610, 0o601))
    expect run_command("tests -d hub.json") == CommandResult {
      exit_code: 1,
      stdout: "FAIL .odd: it exited with code 3\nPASS good (0 messages)\n1 passed, 1 failed\n",
    }
  })
}

test "a file that can't be looked at gets a result, and so do the others" {
  with_bench(() => {
    for name in ["a", "b"] { add_test(name, [], code: 3) }
    main_host().edit_disk(disk => { disk.denied = ["tests/a"] })
    finished = run_command("tests -d hub.json")
    expect finished.exit_code == 1 and finished.stdout.starts_with("FAIL a: ")
    expect finished.stdout.ends_with("FAIL b: it exited with code 3\n0 passed, 2 failed\n")
  })
}
