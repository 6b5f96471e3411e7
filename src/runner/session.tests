import hub/samples { one_port }

fn new_session() -> Session { Session(descriptors.parse(one_port)) }

const reset: [u8] = [0x03, 0, 1, 1]
const ack: [u8] = [0x80, 0, 0]

test "each message gets a reply, and both go in the transcript" {
  var session = new_session()
  session.receive(concat([reset, [0x04, 0, 1, 1], [0x06, 0, 2, 1, 0], [0x10, 0, 2, 5, 1]]))
  expect session.serve(10) == concat([ack, ack, [0x82, 0, 1, 0xd1], [0x81, 0, 0]])
  expect session.take_transcript().lines() == [
    "1 > reset port=1",
    "1 < ack",
    "2 > end_reset port=1",
    "2 < ack",
    "3 > get_descriptor port=1 index=0",
    "3 < data payload=d1",
    "4 > read address=5 endpoint=1",
    "4 < stall: the address isn't configured",
  ]

  expect session.take_transcript() == ""
}

test "every kind of message is in the transcript, even after a breach" {
  var session = new_session()
  session.receive(concat([
    [0x04, 0, 1, 1],
    [0x01, 0, 0],
    reset,
    [0x06, 0, 2, 1, 0],
    [0x04, 0, 1, 1],
    [0x05, 0, 2, 1, 9],
    [0x02, 0, 1, 1],
    [0x20, 0, 0],
    [0x07, 0, 2, 1, 3],
    [0x11, 0, 4, 9, 2, 254, 10],
  ]))

  session.finish()
  expect session.take_transcript().lines() == [
    "1 > end_reset port=1",
    "1 < stall: the port isn't in reset",
    "2 > count_ports",
    "2 < ports count=1",
    "3 > reset port=1",
    "3 < ack",
    "4 > get_descriptor port=1 index=0",
    "4 < stall: the port is still in reset",
    "5 > end_reset port=1",
    "5 < ack",
    "6 > set_address port=1 address=9",
    "6 < ack",
    "7 > get_status port=1",
    "7 < status state=addressed address=9",
    "8 > expect_stall",
    "8 < ack",
    "9 > configure port=1 configuration=3",
    "9 < stall: the device has no such configuration",
    "10 > write address=9 endpoint=2 payload=fe0a",
    "10 < stall: the address isn't configured",
  ]
}

test "a device that leaves is shown after the reply that ends its delay, even a stall" {
  var session = new_session()
  session.receive(concat([[0x21, 0, 2, 1, 1], [0x04, 0, 1, 1], [0x22, 0, 2, 1, 1], [0x08, 0, 0]]))
  session.finish()
  expect session.take_transcript().lines() == [
    "1 > unplug port=1 delay=1",
    "1 < ack",
    "2 > end_reset port=1",
    "2 < stall: the port isn't in reset",
    "2 ! unplugged port=1",
    "3 > plug port=1 device=1",
    "3 < ack",
    "4 > get_changes",
    "4 < data payload=01",
  ]
}

test "a backlog is answered a part at a time, and what's left is judged at the end" {
  var session = new_session()
  session.receive(concat([reset, reset, reset, [0x10, 0, 2, 5, 1]]))
  expect session.serve(2) == concat([ack, ack]) and session.has_backlog
  session.finish()
  expect session.referee.first_breach?.number == 4
}

test "half a message gets no reply, and is truncated if the test ends there" {
  var session = new_session()
  session.receive(reset[..3])
  expect session.serve(10) == [] and not session.has_backlog
  expect session.referee.first_breach is none
  session.finish()
  expect session.take_transcript() == "1 > malformed bytes=030001: it is truncated\n"
}

test "an expect_stall that comes last is a breach, whether or not it has been answered" {
  var session = new_session()
  session.receive(concat([reset, [0x20, 0, 0]]))
  _ = session.serve(each(0..4))
  expect session.referee.first_breach is none
  session.finish()
  expect session.referee.first_breach?.describe()
    == "message 2 (expect_stall) has no message after it"
}

test "nothing after a malformed message is answered" {
  var session = new_session()
  session.receive(concat([reset, [0x03, 0, 2], reset]))
  expect session.serve(10) == ack and session.is_garbled
  session.receive(reset)
  expect session.serve(10) == []
  session.finish()
  expect session.take_transcript().lines()[2..]
    == ["2 > malformed bytes=03000203000101: it is overlong"]
}

test "a malformed message's breach says what's wrong with it, even if a stall was announced" {
  (bytes, problem) = each(
    ("\u{3}\u{0}\u{2}", "(starting 030002) is overlong"),
    ("\u{3}\u{0}\u{0}", "(starting 030000) is truncated"),
    ("\u{3}", "(starting 03) is truncated"),
    ("hello", "(starting 68656c) has an unknown code"),
  )

  var session = new_session()
  session.receive(concat([[0x20, 0, 0], bytes]))
  session.finish()
  expect session.referee.first_breach?.describe() == "message 2 {problem}"
}

test "the transcript shows up to 1,029 bytes of a malformed message" {
  (sent, shown) = each((1028, 1028), (1029, 1029), (1030, 1029))
  var session = new_session()
  session.receive(List.filled(sent, u8(0xee)))
  session.finish()
  expect session.take_transcript()
    == "1 > malformed bytes={"ee".repeat(shown)}: it has an unknown code\n"
}

// Mostly small numbers, so that the bytes often make messages.
type SmallByte = u8 where it <= 7

test "how the bytes arrive changes nothing" (bytes: List<SmallByte>, resets: SmallByte, size: u8) {
  stream = concat(List.filled(resets, reset)) + bytes.map(byte => u8(byte))
  var whole = new_session(), pieces = new_session()
  whole.receive(stream)
  for chunk in stream.chunks(Int(size) + 1) {
    pieces.receive(chunk)
    _ = pieces.serve(1)
  }

  whole.finish()
  pieces.finish()
  expect pieces.referee.message_count == whole.referee.message_count
  expect pieces.referee.first_breach == whole.referee.first_breach
}

// It's written from README.md, apart from the code's own `bytes_of`, which only proofs can call.
fn encode(message: Message) -> List<u8> {
  (code, body): (u8, List<u8>) = match message {
    :count_ports => (0x01, [])
    :get_status(port) => (0x02, [port])
    :reset(port) => (0x03, [port])
    :end_reset(port) => (0x04, [port])
    :set_address(port, address) => (0x05, [port, address])
    :get_descriptor(port, index) => (0x06, [port, index])
    :configure(port, configuration) => (0x07, [port, configuration])
    :get_changes => (0x08, [])
    :read(address, endpoint) => (0x10, [address, endpoint])
    :write(address, endpoint, payload) => (0x11, concat([[address, endpoint], payload]))
    :expect_stall => (0x20, [])
    :unplug(port, delay) => (0x21, [port, delay])
    :plug(port, device) => (0x22, [port, device])
    :fault(port, code, count) => (0x23, [port, code, count])
  }

  concat([[code], u16(body.size).be_bytes(), body])
}

test "each message and its reply are in the transcript once, in order" (
  sent: List<Message>,
  size: u8,
  batch: SmallByte,
) {
  var session = new_session(), transcript = ""
  for chunk in sent.flat_map(encode).chunks(Int(size) + 1) {
    session.receive(chunk)
    _ = session.serve(batch)
    transcript.add(session.take_transcript())
  }

  session.finish()
  transcript.add(session.take_transcript())

  var referee = new_session().referee, lines = List<Text>()
  for at, message in sent {
    answer = referee.answer(message)
    reason = if answer.refusal is some(refusal) { ": {refusal.description}" } else { "" }
    excuse = if answer.is_excused { " (excused)" } else { "" }
    lines.push("{at + 1} > {message.describe()}\n")
    lines.push("{at + 1} < {answer.reply.describe()}{reason}{excuse}\n")
    for left in answer.departures { lines.push("{at + 1} ! unplugged port={left.port}\n") }
  }

  expect transcript == lines.join("")
}

test "an output that ends is garbled just if it ends inside a message" (
  sent: List<Message>,
  last: Message,
  cut: u16,
) {
  part = encode(last)[..Int(cut) % encode(last).size]
  var session = new_session()
  session.receive(sent.flat_map(encode) + part)
  _ = session.serve(sent.size + 1)
  expect not session.is_garbled
  session.end_output()
  expect session.is_garbled == not part.is_empty()
  expect session.take_transcript().ends_with(": it is truncated\n") == not part.is_empty()
}
