// One test's conversation with its hub. Bytes come in, and replies and a transcript come out.
import codec
import hub/descriptors { Layout }
import wire/inbox { Inbox }
import wire/messages { DecodeError, Message }
import ./referee { Referee }

pub type Session {
  inbox: Inbox,
  pub readonly referee: Referee,
  // After a malformed message nobody can tell where the next one starts, so the rest is ignored.
  pub readonly is_garbled: Bool = false,
  // Whether there may be messages that have arrived and haven't been answered.
  pub readonly has_backlog: Bool = false,
  transcript: Text = "",
}

pub fn Session.new(layout: Layout) -> Session {
  Session { inbox: Inbox(), referee: Referee(layout) }
}

pub fn Session.receive(edit self, chunk: [u8]) {
  if @is_garbled { return }
  @inbox.add(chunk)
  @has_backlog = true
}

// Answers at most `max_messages` of the backlog, and returns the bytes to send back.
pub fn Session.serve(edit self, max_messages: Size) -> List<u8> {
  var replies = List<u8>()
  for _ in 0..max_messages {
    message = @next_message() else break
    replies.append(@answer(message))
  }

  replies
}

// Call this when the test has ended. What it sent last is judged like the rest.
pub fn Session.finish(edit self) {
  while @next_message() is some(message) { _ = @answer(message) }
  if not @is_garbled {
    @inbox.finish() catch error { @reject(error) }
  }

  @referee.finish()
}

// Returns the lines that have been added since the last call.
pub fn Session.take_transcript(edit self) -> Text { replace(edit @transcript, "") }

fn Session.next_message(edit self) -> Message? {
  if not @has_backlog { return none }
  message = @inbox.next() catch error {
    @reject(error)
    none
  }

  @has_backlog = message is not none
  message
}

fn Session.answer(edit self, message: Message) -> List<u8> {
  answer = @referee.answer(message)
  number = @referee.message_count
  @transcript.add("{number} > {message.describe()}\n{number} < {answer.reply.describe()}")
  if answer.refusal is some(refusal) { @transcript.add(": {refusal.description}") }
  @transcript.add("\n")
  answer.reply.encode()
}

fn Session.reject(edit self, error: DecodeError) {
  @is_garbled = true
  @referee.reject(@inbox.unread(), error)

  bytes = codec.hex(@inbox.unread().first_items(messages.max_message_size))
  @transcript.add("{@referee.message_count} > malformed bytes={bytes}: it {error.description}\n")
}
