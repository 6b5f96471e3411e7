fn new_session() -> Session {
  Session(
    descriptors.parse(
      `{"ports": 1, "devices": [{"port": 1, "descriptor": "d1", "configurations": []}]}`
    )
  )
}

const reset: [u8] = [0x03, 0, 1, 1]
const ack: [u8] = [0x80, 0, 0]

test "each message gets a reply, and both go in the transcript" {
  var session = new_session()
  session.receive(concat([reset, [0x04, 0, 1, 1], [0x06, 0, 2, 1, 0], [0x10, 0, 2, 5, 1]]))
  expect session.serve(10) == concat([ack, ack, [0x82, 0, 1, 0xd1], [0x81, 0, 0]])
  expect session.take_transcript().lines() == [
    "1 > reset port=1",
    "1 < ack",
    "2 > end_reset port=1",
    "2 < ack",
    "3 > get_descriptor port=1 index=0",
    "3 < data payload=d1",
    "4 > read address=5 endpoint=1",
    "4 < stall: the address isn't configured",
  ]

  expect session.take_transcript() == ""
}

test "a backlog is answered a part at a time, and what's left is judged at the end" {
  var session = new_session()
  session.receive(concat([reset, reset, reset, [0x10, 0, 2, 5, 1]]))
  expect session.serve(2) == concat([ack, ack]) and session.has_backlog
  session.finish()
  expect session.referee.first_breach?.number == 4
}

test "half a message gets no reply, and is truncated if the test ends there" {
  var session = new_session()
  session.receive(reset[..3])
  expect session.serve(10) == [] and not session.has_backlog
  expect session.referee.first_breach is none
  session.finish()
  expect session.take_transcript() == "1 > malformed bytes=030001: it is truncated\n"
}

test "an expect_stall that comes last is a breach, whether or not it has been answered" {
  var session = new_session()
  session.receive(concat([reset, [0x20, 0, 0]]))
  _ = session.serve(each(0..4))
  expect session.referee.first_breach is none
  session.finish()
  expect session.referee.first_breach?.describe()
    == "message 2 (expect_stall) has no message after it"
}

test "nothing after a malformed message is answered" {
  var session = new_session()
  session.receive(concat([reset, [0x03, 0, 2], reset]))
  expect session.serve(10) == ack and session.is_garbled
  session.receive(reset)
  expect session.serve(10) == []
  session.finish()
  expect session.take_transcript().lines()[2..]
    == ["2 > malformed bytes=03000203000101: it is overlong"]
}

// Mostly small numbers, so that the bytes often make messages.
type SmallByte = u8 where it <= 7

test "how the bytes arrive changes nothing" (bytes: List<SmallByte>, resets: SmallByte, size: u8) {
  stream = concat(List.filled(resets, reset)) + bytes.map(byte => u8(byte))
  var whole = new_session(), pieces = new_session()
  whole.receive(stream)
  for chunk in stream.chunks(Int(size) + 1) {
    pieces.receive(chunk)
    _ = pieces.serve(1)
  }

  whole.finish()
  pieces.finish()
  expect pieces.referee.message_count == whole.referee.message_count
  expect pieces.referee.first_breach == whole.referee.first_breach
}
