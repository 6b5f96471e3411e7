// One test's conversation with its hub. Bytes come in, and replies and a transcript come out.
import codec
import hub/descriptors { Layout }
import wire/inbox { Inbox }
import wire/messages { DecodeError, Message, bytes_of, is_hopeless, starts_with_message, stream_of }
import wire/replies { Reply }
import ./referee { Referee }

pub type Session {
  inbox: Inbox,
  pub readonly referee: Referee,
  // After a malformed message nobody can tell where the next one starts, so the rest is ignored.
  pub readonly is_garbled: Bool = false,
  // Whether there may be messages that have arrived and haven't been answered.
  pub readonly has_backlog: Bool = false,
  transcript: Text = "",
  // Every byte that has arrived, until the session was found to be garbled.
  pub readonly received: ProofOnly<List<u8>> = proof_only([]),
}
  // The referee hears just the messages that were received, each once and in order.
  claim @received == stream_of(@referee.heard) + @inbox.unread()

  // No whole message is left waiting unnoticed.
  claim @has_backlog or not starts_with_message(@inbox.unread())

  claim if @is_garbled {
    @referee.first_breach is not none and @inbox.unread().size > 0 and not @has_backlog
  }

  // Nothing that the referee has heard, said or found is ever taken back.
  claim every method {
    (old @referee.heard).is_prefix_of(@referee.heard)
      and (old @referee.replies).is_prefix_of(@referee.replies)
      and (old @referee.first_breach is none or @referee.first_breach == old @referee.first_breach)
  }

pub fn Session.new(layout: Layout) -> Session {
  claim result.received == [] and not result.is_garbled
  claim identical(result.referee, Referee(layout))

  Session { inbox: Inbox(), referee: Referee(layout) }
}

pub fn Session.receive(edit self, chunk: [u8]) {
  claim @received == if @is_garbled { old @received } else { old @received + chunk }
  claim identical(@referee, old @referee) and @is_garbled == old @is_garbled

  if @is_garbled { return }
  @inbox.add(chunk)
  @received = proof_only(@received + chunk)
  @has_backlog = true
}

// Answers at most `max_messages` of the backlog, and returns the bytes to send back.
pub fn Session.serve(edit self, max_messages: Size) -> List<u8> {
  // The bytes are the referee's replies to the messages that it heard in this call.
  claim replies.stream_of(@referee.replies) == replies.stream_of(old @referee.replies) + result

  // It stops short of the limit only when it has run out of messages.
  claim @referee.heard.size <= old @referee.heard.size + max_messages
  claim @referee.heard.size == old @referee.heard.size + max_messages or not @has_backlog

  // It never gives up on bytes that could still turn out to be messages.
  claim if @is_garbled and not old @is_garbled { is_hopeless(@inbox.unread()) }

  claim if old @referee.first_breach is none {
    (@referee.first_breach is none) == (not @is_garbled and @referee.has_kept_rules())
  }

  claim @received == old @received

  var bytes = List<u8>()
  spec before = @referee
  for count in 0..max_messages {
    invariant @referee.heard.size == before.heard.size + count
    invariant before.first_breach is not none
      or (@referee.first_breach is none) == (not @is_garbled and @referee.has_kept_rules())

    // The bytes keep up with the referee, one reply at a time.
    invariant replies.stream_of(@referee.replies) == replies.stream_of(before.replies) + bytes

    reply = @answer_next() else break
    bytes.append(reply.encode())
  }

  bytes
}

// Call this once no more bytes can come, and those that did have been answered.
pub fn Session.end_output(edit self) {
  require not @has_backlog

  // Any part of a message is now a breach, and an end after whole messages changes nothing.
  claim @is_garbled == (@received != stream_of(@referee.heard))
  claim @is_garbled or identical(self, old self)
  claim @received == old @received and @referee.heard == old @referee.heard and not @has_backlog

  if @is_garbled { return }
  @inbox.finish() catch error { @reject(error) }
}

// Call this when the test has ended. What it sent last is judged like the rest.
pub fn Session.finish(edit self) {
  // Every whole message has been heard, and anything after them is a breach.
  claim @received == old @received and not @has_backlog
  claim @is_garbled == (@received != stream_of(@referee.heard))

  claim if old @referee.first_breach is none {
    (@referee.first_breach is none)
      == (not @is_garbled
        and @referee.has_kept_rules()
        and not @referee.is_owed_stall()
        and not @referee.is_owed_trouble())
  }

  // Bytes that are whole messages are heard as just those messages, and aren't called malformed.
  claim every sent: List<Message> {
    if @received == stream_of(sent) { @referee.heard == sent and not @is_garbled }
  } by {
    messages.stream_has_one_reading(sent, [], @referee.heard, @inbox.unread())
  }

  // Bytes that end in part of a message are a breach, and that part isn't heard.
  claim every sent: List<Message> {
    every last: Message {
      every size in 1..bytes_of(last).size {
        if @received == stream_of(sent) + bytes_of(last)[..size] {
          @referee.first_breach is not none and @referee.heard == sent
        }
      }
    }
  } by {
    // No whole message starts the part, so it's just what the referee was left with.
    messages.truncated_message_starts_with_none(last, size)
    messages.stream_has_one_reading(sent, bytes_of(last)[..size], @referee.heard, @inbox.unread())
  }

  loop {
    invariant old @referee.first_breach is not none
      or (@referee.first_breach is none) == (not @is_garbled and @referee.has_kept_rules())

    if @answer_next() is none { break }
  }

  @end_output()
  @referee.finish()
}

// Returns the lines that have been added since the last call.
pub fn Session.take_transcript(edit self) -> Text {
  claim identical(self, Session { ..old self, transcript: "" }) and result == old @transcript

  replace(edit @transcript, "")
}

fn Session.answer_next(edit self) -> Reply? {
  claim if result is some(reply) {
    @referee.replies == old @referee.replies + [reply] and not @is_garbled and not old @is_garbled
  } else {
    @referee.replies == old @referee.replies and not @has_backlog
  }

  claim if @is_garbled and not old @is_garbled { is_hopeless(@inbox.unread()) }
  claim if old @referee.first_breach is none {
    (@referee.first_breach is none) == (not @is_garbled and @referee.has_kept_rules())
  }

  claim @received == old @received and (@is_garbled or not old @is_garbled)

  if not @has_backlog { return none }
  next = @inbox.next() catch error {
    @reject(error)
    return none
  }

  message = next else {
    @has_backlog = false
    return none
  }

  answer = @referee.answer(message)
  number = @referee.message_count
  @transcript.add("{number} > {message.describe()}\n{number} < {answer.reply.describe()}")
  if answer.refusal is some(refusal) { @transcript.add(": {refusal.description}") }
  if answer.is_excused { @transcript.add(" (excused)") }
  @transcript.add("\n")
  for departure in answer.departures {
    @transcript.add("{number} ! unplugged port={departure.port}\n")
  }

  answer.reply
}

fn Session.reject(edit self, error: DecodeError) {
  proved require @inbox.unread().size > 0 and not starts_with_message(@inbox.unread())

  @is_garbled = true
  @has_backlog = false
  @referee.reject(@inbox.unread(), error)

  bytes = codec.hex(@inbox.unread().first_items(messages.max_message_size))
  @transcript.add("{@referee.message_count} > malformed bytes={bytes}: it {error.description}\n")
}
