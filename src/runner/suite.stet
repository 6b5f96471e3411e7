// Finds the test binaries in a folder.
pub module

import exec
import file_details
import io
import system

pub data Suite {
  folder: Path,
  tests: List<Text> = [],
  // The files that can't be run. A test that has lost its execute permission is among them.
  skipped: List<Text> = [],
}

// Both lists are sorted by name. Subfolders are left for the tests' own helpers and data.
pub fn find(folder: Path) -> Suite fails io.Error {
  var suite = Suite { folder }
  for entry in io.list(folder) {
    if entry.stat.kind is :folder { continue }
    if suite.is_test(entry) { suite.tests.push(entry.name) } else { suite.skipped.push(entry.name) }
  }

  suite
}

// When in doubt this says yes, since a test that won't start fails and so gets noticed.
fn Suite.is_test(self, entry: io.Entry) -> Bool {
  match entry.stat.kind {
    :file => {
      metadata = file_details.metadata("{@folder}/{entry.name}", false) else return true
      (metadata.mode & 0o111) != 0
    }
    // A link may lead out of the folder, where the bench may run files but not look at them.
    :link => {
      exec.check_exists(@command(entry.name)) catch reason { return reason is not :denied }
      true
    }
    else => false
  }
}

pub fn Suite.command(self, name: Str) -> exec.Command {
  exec.any_program(exec.path_argument("{@folder}/{name}"))
}
