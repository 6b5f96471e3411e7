// The two files that are kept for a test: NAME.log for its messages, and NAME.stderr for its
// errors.
import io
import system
import ./results { TestResult }

// Nothing is written after a failure, so a file may end early but never has a gap.
type Output = open(io.File) | failed(system.FsError)

fn Output.new(path: Path) -> Output {
  file = open_empty(path) catch e { return :failed(e.reason) }
  :open(file)
}

fn open_empty(path: Path) -> io.File {
  file = io.open_to_write(path, durable: false)
  file.resize(0)
  file
}

fn Output.add(edit self, bytes: [u8]) {
  :open(file) = self else return
  if bytes.is_empty() { return }
  file.add(bytes) catch e { self = :failed(e.reason) }
}

pub type Transcript { log: Output, errors: Output }

// This empties the last run's files.
pub fn Transcript.new(folder: Path, name: Str) -> Transcript {
  Transcript { log: Output("{folder}/{name}.log"), errors: Output("{folder}/{name}.stderr") }
}

pub fn Transcript.record(edit self, lines: Str) { @log.add(lines) }

pub fn Transcript.record_errors(edit self, bytes: [u8]) { @errors.add(bytes) }

// Why one of the files is missing or incomplete.
pub fn Transcript.failure(self) -> Text? {
  match (@log, @errors) {
    (:failed(reason), _) | (_, :failed(reason)) => "{reason}"
    else => none
  }
}

// Ends the log with the result, which comes back with any failure to write either file.
pub fn Transcript.conclude(edit self, take outcome: TestResult) -> TestResult {
  claim result == TestResult { ..old outcome, transcript_error: @failure() }

  outcome.transcript_error = @failure()
  @record("{outcome.line()}\n")
  outcome.transcript_error = @failure()
  outcome
}
