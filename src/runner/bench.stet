// The event loop. It runs many tests at once, each wired to a hub of its own.
pub module

import children { Children }
import exec
import io
import system
import tasks
import hub/descriptors { Layout }
import ./results { Ending, TestResult }
import ./scoreboard { Scoreboard }
import ./session { Session }
import ./suite { Suite }

pub data Plan { suite: Suite, layout: Layout, transcripts: Path, jobs: Size, timeout: Duration }

type RunningTest { session: Session, transcript: io.File, transcript_error: Text? = none }

// A test's key is its position in the suite.
type Bench {
  plan: Plan,
  board: Scoreboard,
  processes: Children<Size>,
  running: Map<Size, RunningTest> = Map(),
}

// Calls `report` once for each test, in the suite's order.
pub fn run(take plan: Plan, report: fn(TestResult)) {
  board = Scoreboard(plan.suite.tests.size, plan.jobs)
  var bench = Bench { plan, board, processes: Children<Size>.new(system.no_limit) }
  while not bench.board.is_complete() {
    while bench.board.start_next() is some(key) { bench.start(key) }
    if not bench.processes.is_empty() { bench.processes.wait() }
    bench.handle_events()
    while bench.board.report_next() is some(outcome) { report(outcome) }
  }
}

fn Bench.start(edit self, key: Size) {
  name = @plan.suite.tests[key]
  transcript = open_empty("{@plan.transcripts}/{name}.log") catch e {
    return @board.finish(key, TestResult { name, ending: :not_run, transcript_error: "{e.reason}" })
  }

  options = exec.Start {
    input: :pipe,
    output: :pipe,
    error: :file("{@plan.transcripts}/{name}.stderr", :truncate),
    // Whatever the test starts ends with it.
    group: :tree(0s),
  }

  if not @processes.add(key, exec.start(@plan.suite.command(name), options), @plan.timeout) {
    panic("the scoreboard starts each test once")
  }

  @running[key] = RunningTest { session: Session(@plan.layout), transcript }
}

fn open_empty(path: Path) -> io.File {
  file = io.open_to_write(path, durable: false)
  file.resize(0)
  file
}

fn Bench.handle_events(edit self) {
  while @processes.next() is some(event) {
    match event {
      :output(key, chunk) => @serve(key, chunk)
      :exited(key, outcome) => @finish(key, outcome.status)
      :error(_, _) | :writable(_) => {}
    }
  }
}

fn Bench.serve(edit self, key: Size, chunk: [u8]) {
  edit running = @running[key]
  running.session.receive(chunk)
  replies = running.session.serve(system.no_limit)
  running.record(running.session.take_transcript())
  _ = @processes.send(key, replies)

  // A test that's waiting for a reply sees its input end, and so needn't wait for its timeout.
  if running.session.is_garbled { @processes.close(key) }
}

fn Bench.finish(edit self, key: Size, status: exec.ExitStatus) {
  var ended = @running.swap_remove(key) else panic("only a running test can exit")
  ended.session.finish()
  ended.record(ended.session.take_transcript())

  var outcome = TestResult {
    name: @plan.suite.tests[key],
    ending: :ran(status),
    message_count: ended.session.referee.message_count,
    breach: ended.session.referee.first_breach,
  }

  ended.record("{outcome.line()}\n")
  outcome.transcript_error = ended.transcript_error
  @board.finish(key, outcome)
}

// Nothing is written after a failure, so a transcript may end early but never has a gap.
fn RunningTest.record(edit self, lines: Str) {
  if lines.is_empty() or @transcript_error is not none { return }
  @transcript.add(lines) catch e { @transcript_error = "{e.reason}" }
}
