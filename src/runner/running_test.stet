// One test's process, wired to a hub of its own, from its start to its end.
//
// The bench attends to it in *steps*. Each waits for news of the test, and then answers at most one
// *batch* of its messages. The test's stage says what a step waits for, and what it does.
import children { Children }
import exec { Exec }
import net { Net }
import tasks
import hub/descriptors { Layout }
import wire/replies { stream_of }
import ./pauses { let_other_tasks_run }
import ./results { TestResult }
import ./session { Session }
import ./time_limit { TimeLimit }
import ./transcript { Transcript }

// A test that floods its hub gets only this many answers before the bench looks at its process, and
// at any other test on the same thread.
const messages_per_batch = 16

const max_queued_reply_bytes = 64 << 10
const max_read_bytes = 64 << 10

// When a test exits, whatever it started has this long to end, and is then killed. The test counts
// as running until they're all gone.
const helpers_grace = 500ms

// How long to wait for a test's output to close, once the test and its helpers are gone.
const max_time_to_close = 200ms

// The key of the only child in `process`.
const the_test = 0

pub type RunningTest {
  process: Children<Int>,
  // It's read here, since `process` wouldn't say when it ends. It's none from then on.
  output: net.Conn?,
  session: Session,
  limit: TimeLimit,
  // Replies that there's no room for until the test reads its earlier ones.
  unsent: List<u8> = [],
  // It's set once the process has ended, though the messages that it left still have to be judged.
  status: exec.ExitStatus? = none,
}

// A test begins in `listening`, and moves among the first three stages as it talks to its hub. From
// there it goes to `silent` if it closes its output, or to `draining` if it ends. A test that has
// ended goes back to `answering` for any messages that it left, and is then `over`.
type Stage =
  | listening  // All that it has sent is answered, and it may send more.
  | answering  // Messages are waiting for their answers.
  | blocked    // There's no room for its replies until it reads the earlier ones.
  | silent     // It's still running, but can send no more.
  | draining   // It has ended, but its output hasn't been read to the end.
  | over       // It has ended, and all that it sent is answered.

fn RunningTest.stage(self) -> Stage {
  if not @unsent.is_empty() { return :blocked }
  if @session.has_backlog { return :answering }
  match (@status, @output) {
    (none, some(_)) => :listening
    (none, none) => :silent
    (some(_), some(_)) => :draining
    (some(_), none) => :over
  }
}

pub fn RunningTest.start(command: exec.Command, layout: Layout, timeout: Duration) -> RunningTest {
  claim exec.start.calls.size <= 1

  // A large hub takes a while to make, so that comes before the clock starts.
  session = Session(layout)
  limit = TimeLimit(timeout)
  (started, output) = start_process(command)
  var process = Children<Int>.new(max_queued_reply_bytes)
  if not process.add(the_test, started, limit.time_left()) { panic("it has no other child") }
  RunningTest { process, output, session, limit }
}

// Also returns the end of a pipe from which the process's output can be read.
fn start_process(command: exec.Command) -> (exec.StartResult, net.Conn?) {
  (reader, writer) = match Exec.pipe() {
    :ok(reader, writer) => (reader, writer)
    :failed(reason) => return (:failed(reason), none)
  }

  options = exec.Start {
    input: :pipe,
    output: :conn(writer.id()),
    // Given the file itself, a test would empty it by opening /dev/stderr.
    error: :pipe,
    group: :tree(helpers_grace),
  }

  (exec.start(command, options), reader)
}

// Answers the test until it ends. A cancel kills it, and what it had sent is still judged.
pub fn RunningTest.run(edit self, name: Str, edit transcript: Transcript) -> TestResult {
  claim result.name == name

  @attend(edit transcript)
  if @stage() is not :over {
    // The task was canceled. The test may have ended already, and only have messages left.
    if @status is none { @process.stop(the_test) }
    tasks.uncanceled(forever, () => @attend(edit transcript))
  }

  @finish(name, @status else panic("it's over"), edit transcript)
}

// Returns when the test is over, or the task is canceled.
fn RunningTest.attend(edit self, edit transcript: Transcript) {
  while @stage() is not :over and not tasks.is_canceled() { @step(edit transcript) }
}

// Each part of a step may change the stage, so the next part asks for it again.
fn RunningTest.step(edit self, edit transcript: Transcript) {
  @wait()
  @handle_events(edit transcript)

  // Nothing is read in the other stages, so a test that gets ahead of its hub has to wait, and
  // can't fill the bench's memory.
  if @stage() is :listening | :draining { @read_output() }
  @answer_batch()
  if @stage() is :silent | :over { @session.end_output() }
  transcript.record(@session.take_transcript())

  // A test that's waiting for a reply sees its input end, and so needn't wait for its timeout.
  if @session.is_garbled and @stage() is not :blocked { @process.close(the_test) }
}

// `process` only writes the replies, and only enforces the time limit, while it's waited on. So
// every stage does that, however briefly.
fn RunningTest.wait(edit self) {
  match @stage() {
    // There's work in hand, so this only looks. A process that has ended would never wake it.
    :answering | :draining | :over => {
      let_other_tasks_run()
      tasks.limit_waits(0s, () => @process.wait())
    }
    // A message may come, which `process` doesn't watch for.
    :listening => {
      output = @output?.id() else panic("it's listening")
      tasks.cancel_when(() => @process.wait(), () => { _ = Net.wait_for_any([output], []) })
    }
    // The output won't be read now. Any bytes in it would end each wait at once, for nothing.
    :blocked | :silent => @process.wait()
  }
}

fn RunningTest.handle_events(edit self, edit transcript: Transcript) {
  while @process.next() is some(event) {
    match event {
      :output(_, _) => panic("`process` doesn't have the output")
      :error(_, chunk) => transcript.record_errors(chunk)
      :writable(_) => @send()
      :exited(_, outcome) => {
        @status = @limit.judge(outcome.status)
        @unsent.clear()  // Nobody is left to read them.
        @close_output_if_outlived()
      }
    }
  }
}

fn RunningTest.read_output(edit self) {
  output = @output?.id() else return
  var chunk = List<u8>()
  chunk.reserve(max_read_bytes)
  match Net.read_some(output, edit chunk, max_read_bytes) {
    :ok(0) => {}
    :ok(_) => @session.receive(chunk)
    :closed | :broken => @output = none
  }
}

// Call this when the test has ended, which usually ends its output too. But if it killed its
// parent, a helper can outlive it and keep the output open forever. So if that doesn't end soon,
// this takes one last read and closes it.
fn RunningTest.close_output_if_outlived(edit self) {
  output = @output?.id() else return
  if tasks.uncanceled(max_time_to_close, () => Net.wait_for_close(output)) is :closed { return }
  @read_output()
  @output = none
}

fn RunningTest.answer_batch(edit self) {
  // What's offered to the test is the replies of this batch, and those of the last aren't dropped.
  claim every Children<Int>.send(_, to, bytes) returned _ {
    to == the_test
      and stream_of(@session.referee.replies) == stream_of(old @session.referee.replies) + bytes
  }

  claim if old @session.has_backlog and old @unsent.is_empty() {
    Children<Int>.send.calls.size == 1
  } else {
    identical(self, old self)
  }

  if @stage() is not :answering { return }
  @unsent = @session.serve(messages_per_batch)
  @send()
}

fn RunningTest.send(edit self) {
  // The replies are kept if there's no room for them, and otherwise never sent again.
  claim Children<Int>.send.calls.size == 1
  claim every Children<Int>.send(_, to, bytes) returned answer {
    to == the_test and bytes == old @unsent and @unsent == if answer is :full { bytes } else { [] }
  }

  match @process.send(the_test, @unsent) {
    :queued | :closed => @unsent.clear()
    :full => {}
  }
}

fn RunningTest.finish(
  edit self,
  name: Str,
  status: exec.ExitStatus,
  edit transcript: Transcript,
) -> TestResult {
  // A backlog that was judged here, in one go, could fill the bench's memory with its transcript.
  require not @session.has_backlog

  // The result has the test's own ending, and the breach and count of its finished session.
  claim result.name == name and result.ending == :ran(status)
  claim any Session.finish(finished) returned _ {
    finished.received == old @session.received
      and result.breach == finished.referee.first_breach
      and result.message_count == finished.referee.message_count
  }

  @session.finish()
  transcript.record(@session.take_transcript())
  transcript.conclude(TestResult {
    name,
    ending: :ran(status),
    message_count: @session.referee.message_count,
    breach: @session.referee.first_breach,
  })
}
