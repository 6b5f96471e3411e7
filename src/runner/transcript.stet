// The two files that are kept for a test: NAME.log for its messages, and NAME.stderr for its
// errors.
import io
import system
import ./results { TestResult }

// Nothing is written after a failure, so a file may end early but never has a gap.
type Output = open(io.File) | failed(system.FsError)

fn Output.new(path: Path) -> Output {
  file = open_empty(path) catch e { return :failed(e.reason) }
  :open(file)
}

fn open_empty(path: Path) -> io.File {
  file = io.open_to_write(path, durable: false)

  // Once ext4 has seen a file cut to nothing, closing it writes it all out, which can take seconds.
  found = file.stat()
  if found.size > 0 or found.kind is not :file { file.resize(0) }
  file
}

fn Output.add(edit self, bytes: [u8]) {
  :open(file) = self else return
  if bytes.is_empty() { return }
  file.add(bytes) catch e { self = :failed(e.reason) }
}

pub type Transcript { log: Output, errors: Output }

fn paths_of(folder: Path, name: Str) -> (Path, Path) {
  ("{folder}/{name}.log", "{folder}/{name}.stderr")
}

// Both files begin empty.
pub fn Transcript.new(folder: Path, name: Str) -> Transcript {
  (log, errors) = paths_of(folder, name)
  Transcript { log: Output(log), errors: Output(errors) }
}

// Empties the last run's files, which takes seconds if they're huge. One that can't be emptied is
// left for `Transcript.new` to report.
pub fn Transcript.discard(folder: Path, name: Str) {
  (log, errors) = paths_of(folder, name)
  empty_if_filled(log) catch _ {}
  empty_if_filled(errors) catch _ {}
}

fn empty_if_filled(path: Path) {
  if io.stat(path) is some(found) and found.size > 0 { _ = open_empty(path) }
}

pub fn Transcript.record(edit self, lines: Str) { @log.add(lines) }

pub fn Transcript.record_errors(edit self, bytes: [u8]) { @errors.add(bytes) }

// Why one of the files is missing or incomplete.
pub fn Transcript.failure(self) -> Text? {
  match (@log, @errors) {
    (:failed(reason), _) | (_, :failed(reason)) => "{reason}"
    else => none
  }
}

// Ends the log with the result, which comes back with any failure to write either file.
pub fn Transcript.conclude(edit self, take outcome: TestResult) -> TestResult {
  claim result == TestResult { ..old outcome, transcript_error: @failure() }

  // The line in the log has to name any failure so far, such as that of the other file.
  outcome.transcript_error = @failure()
  @record("{outcome.line()}\n")

  // Writing that line can fail too.
  outcome.transcript_error = @failure()
  outcome
}
