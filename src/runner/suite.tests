import system { Disks, FakeDisk }
import unix { FileInfo }

with Fs, Disk, Disks, FileInfo, FileControl = FakeDisk.new()

test "a file is a test exactly if it has an execute bit, is a program or can't be read" {
  is_script = each(false, true)
  io.make_folders("tests")
  io.save("tests/a", if is_script { "#!/bin/sh" } else { "" })
  for mode in 0..=0o777 {
    file_details.chmod("tests/a", u16(mode))
    found = find("tests")
    is_executable = [mode / 64, mode / 8, mode].any(rights => rights % 2 == 1)
    is_readable = mode >= 0o400
    if is_executable or is_script or not is_readable {
      expect found.tests == [Test { name: "a", lacks_execute_bit: not is_executable }]
      expect found.skipped == []
    } else {
      expect found.tests == [] and found.skipped == ["a"]
    }

    expect file_details.metadata("tests/a", true)?.mode == mode
  }
}

test "a file that goes away as the folder is read is still a test" {
  io.make_folders("tests")
  io.save("tests/a", "")
  io.remove("tests/a")
  expect kind_of("tests/a") == :binary
}

test "a link to a binary that this user can't run is still a test" {
  io.make_folders("tests")
  io.make_folders("built")
  io.save("built/a", "")
  file_details.chmod("built/a", 0o610)
  file_details.make_symlink("../built/a", "tests/a")
  expect find("tests").tests == [Test { name: "a" }]
}

type Thing = program | data | folder | pipe

fn make(thing: Thing, at: Path) {
  match thing {
    :program | :data => io.save(at, "")
    :folder => io.make_folders(at)
    :pipe => file_details.make_pipe(at, 0o777)
  }

  if thing is :program { file_details.chmod(at, each(0o755, 0o610, 0o601)) }
}

test "only what's known not to be a program is passed over, and a link is what it leads to" {
  (thing, is_linked, is_hidden) = (each(Thing.all), each(false, true), each(false, true))
  for folder in ["tests", "built"] { io.make_folders("./{folder}") }
  if is_linked {
    make(thing, "built/a")
    file_details.make_symlink("../built/a", "tests/a")
  } else {
    make(thing, "tests/a")
  }

  if is_hidden { Fs.denied = ["tests/a", "built/a"] }

  found = find("tests")
  expect found.tests.has(Test { name: "a" }) == (is_hidden or thing is :program)
  expect found.skipped.has("a") == (not is_hidden and thing is :data | :pipe)
}

test "a file that opens but then can't be read is a test" {
  io.make_folders("tests")
  io.save("tests/a", "Some notes that are longer than an ELF file's header")
  Disk.read_at.answer_next(:failed(:busy))
  expect find("tests").tests == [Test { name: "a", lacks_execute_bit: true }]
}

test "a pipe or a device is never opened" {
  io.make_folders("tests")
  file_details.make_pipe("tests/pipe", 0o644)
  file_details.make_symlink("pipe", "tests/to_pipe")
  file_details.make_symlink("/dev/null", "tests/to_device")
  opened = Disk.open.calls.size
  expect find("tests").skipped == ["pipe", "to_device", "to_pipe"]
  expect Disk.open.calls.size == opened
}
