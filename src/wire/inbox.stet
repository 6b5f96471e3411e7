// Cuts a stream into messages. Its bytes arrive in chunks that may end anywhere.
pub module

import ./messages { DecodeError, Message, bytes_of, header_size, is_hopeless }

// The bytes before `start` belong to messages that have been taken.
pub type Inbox { bytes: List<u8>, start: Size } where start <= bytes.size

pub fn Inbox.new() -> Inbox {
  claim result.unread() == []

  Inbox { bytes: [], start: 0 }
}

pub fn Inbox.unread(self) -> [u8] { @bytes[@start..] }

pub fn Inbox.add(edit self, chunk: [u8]) {
  claim @unread() == old @unread() + chunk

  self = Inbox { bytes: @unread() + chunk, start: 0 }
}

// Takes the next message, or returns none if some of it has yet to arrive. A bad header fails at
// once, without waiting for the body that it announces.
pub fn Inbox.next(edit self) -> Message? fails DecodeError {
  // Only a whole message is ever taken, and no byte is skipped.
  claim if succeeds and result is some(message) {
    old @unread() == bytes_of(message) + @unread()
  } else {
    @unread() == old @unread()
  }

  // A whole message is never left waiting or refused.
  claim every whole: Message {
    size_of_whole = bytes_of(whole).size
    if size_of_whole <= old @unread().size and (old @unread())[..size_of_whole] == bytes_of(whole) {
      succeeds and result == whole
    }
  }

  // Nor is a message refused because the rest of it is still on its way.
  claim if fails { is_hopeless(@unread()) }

  if @unread().size < header_size { return none }
  size = messages.read_header(@unread()).message_size
  if @unread().size < size { return none }
  message = messages.decode(@unread()[..size])
  @start += size
  message
}

// Call this when the stream has ended and `next` has returned none.
pub fn Inbox.finish(self) fails DecodeError {
  claim if @unread().size > 0 { fails DecodeError.truncated } else { succeeds }

  if not @unread().is_empty() { fail DecodeError.truncated }
}
