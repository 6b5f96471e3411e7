// hubbench TESTS --devices FILE [--transcripts FOLDER] [--jobs N] [--timeout DURATION]
//
// Runs each binary in TESTS against an emulated hub of its own, and prints whether it passed.
import cli
import io
import json
import sockets
import system
import tasks
import unix { Process }
import hub/descriptors
import runner/bench
import runner/plan { Plan }
import runner/suite
import runner/time_limit

// Runs a folder of host-stack tests, each against its own emulated hub.
data Options {
  tests: cli.File,         // the folder of test binaries
  devices: cli.File,       // the file of descriptors
  transcripts: cli.File?,  // where to write the transcripts (default: ./transcripts)
  jobs: Jobs?,             // how many tests to run at once (default: one for each CPU)
  timeout: Timeout = 10s,  // the time limit for each test
}

Options is cli.Cli {
  tests as "TESTS"
  devices as "-d --devices FILE"
  transcripts as "--transcripts FOLDER"
  jobs as "-j --jobs N"
  timeout as "--timeout DURATION"
}

type Jobs = Int where 1 <= it
type Timeout = Duration where it > 0s, "must be more than 0s"

// Why no test can be run.
data CannotRun { message: Text }

fn make_plan(options: Options) -> Plan {
  layout = descriptors.parse(io.read(options.devices.path())) catch json.Error(e) {
    fail CannotRun { message: "{options.devices.text()}: {e}" }
  }

  found = suite.find(options.tests.path())
  for name in found.skipped {
    Log.line("hubbench: skipping {name}, which isn't an executable file")
  }

  if found.tests.is_empty() {
    fail CannotRun { message: "{options.tests.text()} has no test binaries" }
  }

  transcripts: Path = if options.transcripts is some(folder) {
    folder.path()
  } else {
    "transcripts"
  }

  io.make_folders(transcripts, durable: false)
  if io.is_same_file(transcripts, found.folder) {
    fail CannotRun { message: "the transcripts can't go in the folder of tests" }
  }

  jobs = min(options.jobs else Process.cpu_count(), found.tests.size)
  Plan { suite: found, layout, transcripts, jobs, timeout: options.timeout }
}

fn run(options: Options) -> u8 {
  plan = make_plan(options)

  // Two runs in one folder would write over each other's transcripts.
  _lock = io.lock("{plan.transcripts}/", 0s) catch io.Error { reason: :busy, .. } {
    fail CannotRun { message: "another run is writing to {plan.transcripts.display()}" }
  }

  passed = bench.run(plan, outcome => print_line(outcome.line()))
  failed = plan.suite.tests.size - passed

  // A signal cancels the tests but not the printing.
  tasks.uncanceled(forever, () => print_line("{passed} passed, {failed} failed"))
  if failed == 0 { 0 } else { 1 }
}

fn print_line(line: Str) { io.write_stdout("{line}\n") }

fn run_or_explain(options: Options) -> u8 {
  run(options) catch failure {
    message = match failure {
      CannotRun(e) => e.message
      io.Error(e) => e.unquoted()
    }

    io.report(2, "hubbench: {system.unquoted_line(message)}")
  }
}

fn main() -> u8 {
  options = cli.read<Options>("hubbench") catch e { return cli.report(e) }
  (exit_code, received) = time_limit.noting_suspensions(
    () => sockets.until_signal([:int, :term, :hup], 15s, () => run_or_explain(options))
  )
  if received is some(signal) { Signals.exit_with_signal(signal) }
  exit_code
}
