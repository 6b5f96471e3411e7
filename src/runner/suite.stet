// Finds the test binaries in a folder.
pub module

import exec
import file_details
import io
import system

pub data Suite {
  folder: Path,
  tests: List<Text> = [],
  // The files that can't be run. A test that has lost its execute permission is among them.
  skipped: List<Text> = [],
}

// Subfolders are left for the tests' own helpers and data.
type EntryKind = binary | subfolder | other

// Both lists are sorted by name.
pub fn find(folder: Path) -> Suite fails io.Error {
  var suite = Suite { folder }
  for name in io.list_names(folder) {
    match kind_of("{folder}/{name}") {
      :binary => suite.tests.push(name)
      :subfolder => {}
      :other => suite.skipped.push(name)
    }
  }

  suite
}

// When in doubt this says that it's a binary, since one that won't start fails and so gets noticed.
fn kind_of(path: Path) -> EntryKind {
  found = file_details.metadata(path.any_links(), true) catch _ { none }
  metadata = found else return :binary
  match metadata.kind {
    :file if (metadata.mode & 0o111) != 0 => :binary
    :folder => :subfolder
    else => :other
  }
}

pub fn Suite.command(self, name: Str) -> exec.Command {
  exec.any_program(exec.path_argument("{@folder}/{name}"))
}
