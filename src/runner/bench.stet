// The event loop. It runs many tests at once, each wired to a hub of its own.
pub module

import children { Children }
import exec
import io
import system
import tasks
import unix { Process }
import hub/descriptors { Layout }
import wire/replies { stream_of }
import ./results { Ending, TestResult }
import ./scoreboard { Scoreboard }
import ./session { Session }
import ./suite { Suite, Test }
import ./time_limit { TimeLimit }
import ./transcript { Transcript }

pub data Plan { suite: Suite, layout: Layout, transcripts: Path, jobs: Size, timeout: Duration }

// Every test's clock runs while the loop works for one of them. So a test that floods its hub gets
// only this many answers before the others have had their turn.
const messages_per_turn = 16

const max_queued_reply_bytes = 64 << 10

// When a test exits, whatever it started has this long to end, and is then killed. The test counts
// as running until they're all gone.
const helpers_grace = 500ms

// A running test takes eight: its pipes, its transcript's files, and handles on its processes.
const files_per_test = 10
const spare_files = 32

type RunningTest {
  session: Session,
  transcript: Transcript,
  limit: TimeLimit,
  // Replies that there's no room for until the test reads its earlier ones.
  unsent: List<u8> = [],
  // It's set once the process has ended, but the messages that it left still have to take turns.
  status: exec.ExitStatus? = none,
}

// A test's key is its position in the suite.
type Bench {
  plan: Plan,
  board: Scoreboard,
  processes: Children<Size>,
  running: Map<Size, RunningTest> = Map(),
  is_stopping: Bool = false,
}
  claim @board.slots.size == @plan.suite.tests.size
  claim every key, slot in @board.slots {
    if slot is :done(outcome) { @plan.suite.tests.get(key)?.name == outcome.name }
  }

  // A test with no execute bit is never among those that are running, or those that have run.
  claim every key, test in @plan.suite.tests {
    if test.lacks_execute_bit {
      not @running.has(key) and @board.slots[key] is not :done(TestResult { ending: :ran(_), .. })
    }
  }

// Calls `report` once for each test, in the suite's order, even if the task is canceled. It mustn't
// wait, since no hub answers meanwhile.
pub fn run(take plan: Plan, report: fn(TestResult)) {
  claim deliver.calls.size == old plan.suite.tests.size
  claim before deliver(outcome, _) {
    (old plan).suite.tests.get(deliver.calls.size)?.name == outcome.name
  }

  // What `start` claims would be no use if there were another way to start a test.
  claim never uses exec.start except [Bench.start]

  // A test that has lost its execute bit is never said to have run, and so can't pass.
  claim before deliver(outcome, _) {
    if outcome.ending is :ran(_) {
      not (old plan).suite.tests[deliver.calls.size].lacks_execute_bit
    }
  }

  discard_last_run(plan)
  board = Scoreboard(plan.suite.tests.size, jobs_that_fit(plan.jobs))
  var bench = Bench { plan, board, processes: Children<Size>.new(max_queued_reply_bytes) }
  while not bench.board.is_complete() and not tasks.is_canceled() {
    invariant deliver.calls.size == bench.board.reported
      and bench.plan.suite.tests == old plan.suite.tests

    bench.round(report)
    bench.wait()
  }

  tasks.uncanceled(forever, () => bench.wind_down(report))
}

// This comes before any test's clock starts, so that no test pays for what the last run left.
fn discard_last_run(plan: Plan) {
  for test in plan.suite.tests {
    if not tasks.yield_now() { return }
    Transcript.discard(plan.transcripts, test.name)
  }
}

// After a cancel, the same rounds collect the stopped tests, and pass over those that are left.
fn Bench.wind_down(edit self, report: fn(TestResult)) {
  @is_stopping = true
  for key, _ in @running { @processes.stop(key) }
  while not @board.is_complete() {
    invariant @board.reported == old @board.reported + deliver.calls.size
      and @plan.suite.tests == old @plan.suite.tests

    @round(report)
    @wait()
  }
}

// A test shouldn't fail to start just because the others have used up the bench's open files.
fn jobs_that_fit(wanted: Size) -> Size {
  :ok(max_files, _) = Process.resource_limit(:files) else return wanted
  if max_files == unix.unlimited { return wanted }

  // The bench may have inherited any number of them. Without /proc, it has to hope for few.
  already_open = io.list_names("/proc/self/fd").size catch _ { 0 }
  min(wanted, max((max_files - already_open - spare_files) / files_per_test, 1))
}

fn Bench.round(edit self, report: fn(TestResult)) {
  claim @board.reported == old @board.reported + deliver.calls.size
  claim before deliver(outcome, _) {
    (old self).plan.suite.tests.get(old @board.reported + deliver.calls.size)?.name == outcome.name
  }

  claim before deliver(outcome, _) {
    if outcome.ending is :ran(_) {
      not (old self).plan.suite.tests[old @board.reported + deliver.calls.size].lacks_execute_bit
    }
  }

  // What's handed on is the very result that the scoreboard kept.
  claim before deliver(outcome, _) { last Scoreboard.report_next returned some(outcome) }

  // A test is started only when the scoreboard says so, which it does once.
  claim Bench.start.calls.size <= 1
  claim before Bench.start(_, key) { last Scoreboard.start_next returned some(key) }

  claim @plan.suite.tests == old @plan.suite.tests

  @handle_events()
  @take_turns()

  // A start takes a while, so the running tests are served between one and the next.
  if @board.start_next() is some(key) { @start(key) }
  while @board.report_next() is some(outcome) { deliver(outcome, report) }
}

// A claim can count the calls of a function, but not those of a parameter.
fn deliver(outcome: TestResult, report: fn(TestResult)) { report(outcome) }

// Waits for news of a test, or only looks for some if there's work to get back to.
fn Bench.wait(edit self) {
  if @processes.is_empty() {
    // Tests that end without a process mustn't hold up the printing, or keep a signal unnoticed.
    _ = tasks.yield_now()
  } else if @board.can_start() or @running.any((_, running) => running.is_ready()) {
    _ = tasks.yield_now()
    tasks.limit_waits(0s, () => @processes.wait())
  } else {
    @processes.wait()
  }
}

fn Bench.start(edit self, key: Size) {
  claim exec.start.calls.size <= 1
  claim if old @plan.suite.tests[key].lacks_execute_bit { exec.start never called }
  claim before Suite.command(_, named) { named == (old self).plan.suite.tests[key].name }

  // No test passes without running.
  claim before Scoreboard.finish(_, _, outcome) { outcome.ending is not :ran(_) }

  Test { name, lacks_execute_bit } = @plan.suite.tests[key]
  var transcript = Transcript(@plan.transcripts, name)
  if @is_stopping or lacks_execute_bit or transcript.failure() is not none {
    ending: Ending = if lacks_execute_bit and not @is_stopping { :no_execute_bit } else { :not_run }
    return @board.finish(key, transcript.conclude(TestResult { name, ending }))
  }

  options = exec.Start {
    input: :pipe,
    output: :pipe,
    // Given the file itself, a test would empty it by opening /dev/stderr.
    error: :pipe,
    group: :tree(helpers_grace),
  }

  session = Session(@plan.layout)
  limit = TimeLimit(@plan.timeout)
  started = exec.start(@plan.suite.command(name), options)
  if not @processes.add(key, started, limit.time_left()) {
    panic("the scoreboard starts each test once")
  }

  @running[key] = RunningTest { session, transcript, limit }
}

fn Bench.handle_events(edit self) {
  while @processes.next() is some(event) {
    match event {
      :output(key, chunk) => @running[key].session.receive(chunk)
      :error(key, chunk) => @running[key].transcript.record_errors(chunk)
      :writable(key) => @running[key].send(key, edit @processes)
      :exited(key, outcome) => {
        @running[key].status = @running[key].limit.judge(outcome.status)
        @running[key].unsent.clear()
      }
    }
  }
}

fn Bench.take_turns(edit self) {
  var ended = List<(Size, exec.ExitStatus)>()
  for key, edit running in @running {
    running.take_turn(key, edit @processes)
    if running.status is some(status) and not running.session.has_backlog {
      ended.push((key, status))
    }
  }

  for (key, status) in ended { @finish(key, status) }
}

fn Bench.finish(edit self, key: Size, status: exec.ExitStatus) {
  // A backlog that was judged here, in one go, would use up the other tests' time.
  require not @running[key].session.has_backlog

  // The result has the test's own ending, and the breach and count of its finished session.
  claim @board.slots[key] is :done(kept) and kept.ending == :ran(status)
  claim any Session.finish(finished) returned _ {
    finished.received == old @running[key].session.received
      and @board.slots[key] is :done(kept)
      and kept.breach == finished.referee.first_breach
      and kept.message_count == finished.referee.message_count
  }

  var ended = @running.swap_remove(key) else panic("only a running test can end")
  ended.session.finish()
  ended.transcript.record(ended.session.take_transcript())

  outcome = TestResult {
    name: @plan.suite.tests[key].name,
    ending: :ran(status),
    message_count: ended.session.referee.message_count,
    breach: ended.session.referee.first_breach,
  }

  @board.finish(key, ended.transcript.conclude(outcome))
}

fn RunningTest.is_ready(self) -> Bool { @session.has_backlog and @unsent.is_empty() }

fn RunningTest.take_turn(edit self, key: Size, edit processes: Children<Size>) {
  // What's offered to the test is the replies of this turn, and those of the last aren't dropped.
  claim every Children<Size>.send(_, to, bytes) returned _ {
    to == key
      and stream_of(@session.referee.replies) == stream_of(old @session.referee.replies) + bytes
  }

  claim if old @session.has_backlog and old @unsent.is_empty() {
    Children<Size>.send.calls.size == 1
  } else {
    identical(self, old self)
  }

  if not @is_ready() { return }
  @unsent = @session.serve(messages_per_turn)
  @transcript.record(@session.take_transcript())
  @send(key, edit processes)
}

fn RunningTest.send(edit self, key: Size, edit processes: Children<Size>) {
  // The replies are kept if there's no room for them, and otherwise never sent again.
  claim Children<Size>.send.calls.size == 1
  claim every Children<Size>.send(_, to, bytes) returned answer {
    to == key and bytes == old @unsent and @unsent == if answer is :full { bytes } else { [] }
  }

  match processes.send(key, @unsent) {
    :queued | :closed => @unsent.clear()
    :full => {}
  }

  // A test that gets ahead of its hub blocks, rather than filling the bench's memory.
  processes.pause(key, :output, @session.has_backlog or not @unsent.is_empty())

  // A test that's waiting for a reply sees its input end, and so needn't wait for its timeout.
  if @session.is_garbled and @unsent.is_empty() { processes.close(key) }
}
