// One test's process, wired to a hub of its own, from its start to its end.
import children { Children }
import exec { Exec }
import net { Net }
import tasks
import hub/descriptors { Layout }
import wire/replies { stream_of }
import ./results { TestResult }
import ./session { Session }
import ./time_limit { TimeLimit }
import ./transcript { Transcript }

// A test that floods its hub gets only this many answers before the bench looks at its process, and
// at any other test on the same thread.
const messages_per_turn = 16

const max_queued_reply_bytes = 64 << 10
const max_read_bytes = 64 << 10

// When a test exits, whatever it started has this long to end, and is then killed. The test counts
// as running until they're all gone.
const helpers_grace = 500ms

// How long to wait for a test's output to close, once the test and its helpers are gone.
const max_time_to_close = 200ms

// The key of the only child in `process`.
const the_test = 0

pub type RunningTest {
  process: Children<Int>,
  // It's read here, since `process` wouldn't say when it ends. It's none from then on.
  output: net.Conn?,
  session: Session,
  limit: TimeLimit,
  // Replies that there's no room for until the test reads its earlier ones.
  unsent: List<u8> = [],
  // It's set once the process has ended, but the messages that it left still have to take turns.
  status: exec.ExitStatus? = none,
}

pub fn RunningTest.start(command: exec.Command, layout: Layout, timeout: Duration) -> RunningTest {
  claim exec.start.calls.size <= 1

  // A large hub takes a while to make, so that comes before the clock starts.
  session = Session(layout)
  limit = TimeLimit(timeout)
  (started, output) = start_process(command)
  var process = Children<Int>.new(max_queued_reply_bytes)
  if not process.add(the_test, started, limit.time_left()) { panic("it has no other child") }
  RunningTest { process, output, session, limit }
}

// Also returns the end of a pipe from which the process's output can be read.
fn start_process(command: exec.Command) -> (exec.StartResult, net.Conn?) {
  (reader, writer) = match Exec.pipe() {
    :ok(reader, writer) => (reader, writer)
    :failed(reason) => return (:failed(reason), none)
  }

  options = exec.Start {
    input: :pipe,
    output: :conn(writer.id()),
    // Given the file itself, a test would empty it by opening /dev/stderr.
    error: :pipe,
    group: :tree(helpers_grace),
  }

  (exec.start(command, options), reader)
}

// Answers the test until it ends. A cancel kills it, and what it had sent is still judged.
pub fn RunningTest.run(edit self, name: Str, edit transcript: Transcript) -> TestResult {
  claim result.name == name

  while not @is_over() and not tasks.is_canceled() { @round(edit transcript) }
  @process.stop(the_test)
  tasks.uncanceled(forever, () => {
    while not @is_over() { @round(edit transcript) }
  })

  @finish(name, @status else panic("it's over"), edit transcript)
}

fn RunningTest.is_over(self) -> Bool {
  @status is not none and @output is none and not @session.has_backlog
}

fn RunningTest.is_ready(self) -> Bool { @session.has_backlog and @unsent.is_empty() }

// A test that gets ahead of its hub blocks, rather than filling the bench's memory.
fn RunningTest.has_caught_up(self) -> Bool { not @session.has_backlog and @unsent.is_empty() }

fn RunningTest.round(edit self, edit transcript: Transcript) {
  @wait()
  @handle_events(edit transcript)
  if @has_caught_up() { @read_output() }
  @take_turn()
  if @output is none and not @session.has_backlog { @session.end_output() }
  transcript.record(@session.take_transcript())

  // A test that's waiting for a reply sees its input end, and so needn't wait for its timeout.
  if @session.is_garbled and @unsent.is_empty() { @process.close(the_test) }
}

// Waits for news of the test, or only looks for some if there's work to get back to.
fn RunningTest.wait(edit self) {
  if @is_ready() or @status is not none {
    _ = tasks.yield_now()
    tasks.limit_waits(0s, () => @process.wait())
  } else if @has_caught_up() and @output?.id() is some(output) {
    tasks.cancel_when(() => @process.wait(), () => { _ = Net.wait_for_any([output], []) })
  } else {
    @process.wait()
  }
}

fn RunningTest.handle_events(edit self, edit transcript: Transcript) {
  while @process.next() is some(event) {
    match event {
      :output(_, _) => panic("`process` doesn't have the output")
      :error(_, chunk) => transcript.record_errors(chunk)
      :writable(_) => @send()
      :exited(_, outcome) => {
        @status = @limit.judge(outcome.status)
        @unsent.clear()
        @leave_output_if_held()
      }
    }
  }
}

fn RunningTest.read_output(edit self) {
  output = @output?.id() else return
  var chunk = List<u8>()
  chunk.reserve(max_read_bytes)
  match Net.read_some(output, edit chunk, max_read_bytes) {
    :ok(0) => {}
    :ok(_) => @session.receive(chunk)
    :closed | :broken => @output = none
  }
}

// If a test kills its parent, its helpers can outlive it, and might write forever.
fn RunningTest.leave_output_if_held(edit self) {
  output = @output?.id() else return
  if tasks.uncanceled(max_time_to_close, () => Net.wait_for_close(output)) is :closed { return }
  @read_output()
  @output = none
}

fn RunningTest.take_turn(edit self) {
  // What's offered to the test is the replies of this turn, and those of the last aren't dropped.
  claim every Children<Int>.send(_, to, bytes) returned _ {
    to == the_test
      and stream_of(@session.referee.replies) == stream_of(old @session.referee.replies) + bytes
  }

  claim if old @session.has_backlog and old @unsent.is_empty() {
    Children<Int>.send.calls.size == 1
  } else {
    identical(self, old self)
  }

  if not @is_ready() { return }
  @unsent = @session.serve(messages_per_turn)
  @send()
}

fn RunningTest.send(edit self) {
  // The replies are kept if there's no room for them, and otherwise never sent again.
  claim Children<Int>.send.calls.size == 1
  claim every Children<Int>.send(_, to, bytes) returned answer {
    to == the_test and bytes == old @unsent and @unsent == if answer is :full { bytes } else { [] }
  }

  match @process.send(the_test, @unsent) {
    :queued | :closed => @unsent.clear()
    :full => {}
  }
}

fn RunningTest.finish(
  edit self,
  name: Str,
  status: exec.ExitStatus,
  edit transcript: Transcript,
) -> TestResult {
  // A backlog that was judged here, in one go, could fill the bench's memory with its transcript.
  require not @session.has_backlog

  // The result has the test's own ending, and the breach and count of its finished session.
  claim result.name == name and result.ending == :ran(status)
  claim any Session.finish(finished) returned _ {
    finished.received == old @session.received
      and result.breach == finished.referee.first_breach
      and result.message_count == finished.referee.message_count
  }

  @session.finish()
  transcript.record(@session.take_transcript())
  transcript.conclude(TestResult {
    name,
    ending: :ran(status),
    message_count: @session.referee.message_count,
    breach: @session.referee.first_breach,
  })
}
