// Finds the test binaries in a folder.
pub module

import exec
import file_details
import io
import system

// A test that has lost its execute bit is never run, but it still gets a result.
pub data Test { name: Text, lacks_execute_bit: Bool = false }

pub data Suite {
  folder: Path,
  tests: List<Test> = [],
  // The files that aren't tests, such as sources and data.
  skipped: List<Text> = [],
}

// Subfolders are left for the tests' own helpers and data.
type EntryKind = binary | binary_without_execute_bit | subfolder | other

// Both lists are sorted by name.
pub fn find(folder: Path) -> Suite fails io.Error {
  var suite = Suite { folder }
  for name in io.list_names(folder) {
    match kind_of("{folder}/{name}") {
      :binary => suite.tests.push(Test { name })
      :binary_without_execute_bit => suite.tests.push(Test { name, lacks_execute_bit: true })
      :subfolder => {}
      :other => suite.skipped.push(name)
    }
  }

  suite
}

// When in doubt this says that it's a binary, since one that won't start fails and so gets noticed.
fn kind_of(path: Path) -> EntryKind {
  found = file_details.metadata(path.any_links(), true) catch _ { none }
  metadata = found else return :binary
  match metadata.kind {
    :file if (metadata.mode & 0o111) != 0 => :binary
    :file if (begins_like_program(path) catch _ { true }) => :binary_without_execute_bit
    :folder => :subfolder
    else => :other
  }
}

const elf_magic = "\u{7f}ELF"
const elf_type_offset = 16

// An executable, and a shared object, which is also the type of a position-independent program.
const elf_program_types: [u16] = [2, 3]

// Only call this on a regular file, since just opening a pipe or a device can have an effect.
fn begins_like_program(path: Path) -> Bool {
  file = io.open(path.any_links())
  if file.read_exact(0, 2) == "#!".bytes { return true }
  header = file.read_exact(0, elf_type_offset + 2) else return false
  header.starts_with(elf_magic)
    and elf_program_types.any(elf_type => header.le16(elf_type_offset) == elf_type)
}

pub fn Suite.command(self, name: Str) -> exec.Command {
  exec.any_program(exec.path_argument("{@folder}/{name}"))
}
