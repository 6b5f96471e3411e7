// The bus's messages, and their bytes.
//
// A message is a header of three bytes and then a body. The header has the message's code, and the
// size of the body as a big-endian number.
pub module

import codec

pub const header_size = 3
pub const max_payload_size = 1024
pub const max_message_size = header_size + 2 + max_payload_size

pub type Payload = List<u8> where it.size <= max_payload_size

// What a test sends. The numbers are as they came, since it's for the hub to refuse a bad one.
pub type Message =
  | count_ports
  | get_status(port: u8)
  | reset(port: u8)
  | end_reset(port: u8)
  | set_address(port: u8, address: u8)
  | get_descriptor(port: u8, index: u8)
  | configure(port: u8, configuration: u8)
  | get_changes
  | read(address: u8, endpoint: u8)
  | write(address: u8, endpoint: u8, payload: Payload)
  | expect_stall
  | unplug(port: u8, delay: u8)
  | plug(port: u8, device: u8)
  | fault(port: u8, code: u8, count: u8)

// How a message names the device that it's for.
pub type Target = port(u8) | address(u8)

internal table Kind | code: u8 | min_body: u16 | max_body: u16 {
  count_ports       | 0x01     | 0             | 0
  get_status        | 0x02     | 1             | 1
  reset             | 0x03     | 1             | 1
  end_reset         | 0x04     | 1             | 1
  set_address       | 0x05     | 2             | 2
  get_descriptor    | 0x06     | 2             | 2
  configure         | 0x07     | 2             | 2
  get_changes       | 0x08     | 0             | 0
  read              | 0x10     | 2             | 2
  write             | 0x11     | 2             | 2 + max_payload_size
  expect_stall      | 0x20     | 0             | 0
  unplug            | 0x21     | 2             | 2
  plug              | 0x22     | 2             | 2
  fault             | 0x23     | 3             | 3
}

pub table DecodeError | description: Str {
  truncated           | "is truncated"
  overlong            | "is overlong"
  unknown_code        | "has an unknown code"
}

// The bytes that stand for a message, as README.md gives them.
pub spec fn bytes_of(message: Message) -> [u8] {
  match message {
    :count_ports => [0x01, 0, 0]
    :get_status(port) => [0x02, 0, 1, port]
    :reset(port) => [0x03, 0, 1, port]
    :end_reset(port) => [0x04, 0, 1, port]
    :set_address(port, address) => [0x05, 0, 2, port, address]
    :get_descriptor(port, index) => [0x06, 0, 2, port, index]
    :configure(port, configuration) => [0x07, 0, 2, port, configuration]
    :get_changes => [0x08, 0, 0]
    :read(address, endpoint) => [0x10, 0, 2, address, endpoint]
    :write(address, endpoint, payload) => {
      size = payload.size + 2
      [0x11, u8(size / 256), u8(size % 256), address, endpoint] + payload
    }
    :expect_stall => [0x20, 0, 0]
    :unplug(port, delay) => [0x21, 0, 2, port, delay]
    :plug(port, device) => [0x22, 0, 2, port, device]
    :fault(port, code, count) => [0x23, 0, 3, port, code, count]
  }
}

// The bytes of these messages, one after another.
pub spec fn stream_of(sent: [Message]) -> [u8] { sent.flat_map(message => bytes_of(message)) }

pub spec fn starts_with_message(bytes: [u8]) -> Bool {
  any message: Message { bytes_of(message).is_prefix_of(bytes) }
}

// Whether the bytes don't begin with a message, and wouldn't whatever came after them.
pub spec fn is_hopeless(bytes: [u8]) -> Bool {
  every message: Message {
    not bytes.is_prefix_of(bytes_of(message)) and not bytes_of(message).is_prefix_of(bytes)
  }
}

internal data Header { kind: Kind, message_size: Size }

internal fn read_header(bytes: [u8]) -> Header {
  [code, high, low, ..] = bytes else fail DecodeError.truncated
  kind = Kind.all.first_where(kind => kind.code == code) else fail DecodeError.unknown_code
  body_size = Int(high) * 256 + low
  if body_size < kind.min_body { fail DecodeError.truncated }
  if body_size > kind.max_body { fail DecodeError.overlong }
  Header { kind, message_size: header_size + body_size }
}

// Decodes exactly one message.
pub fn decode(bytes: [u8]) -> Message fails DecodeError {
  // What comes out accounts for every byte that went in, and needs no more.
  claim if succeeds { bytes_of(result) == bytes }
  claim never panics

  header = read_header(bytes)
  if bytes.size < header.message_size { fail DecodeError.truncated }
  if bytes.size > header.message_size { fail DecodeError.overlong }

  body = bytes[header_size..]
  match header.kind {
    :count_ports => :count_ports
    :get_status => :get_status(body[0])
    :reset => :reset(body[0])
    :end_reset => :end_reset(body[0])
    :set_address => :set_address(body[0], body[1])
    :get_descriptor => :get_descriptor(body[0], body[1])
    :configure => :configure(body[0], body[1])
    :get_changes => :get_changes
    :read => :read(body[0], body[1])
    :write => :write(body[0], body[1], copy body[2..])
    :expect_stall => :expect_stall
    :unplug => :unplug(body[0], body[1])
    :plug => :plug(body[0], body[1])
    :fault => :fault(body[0], body[1], body[2])
  }
}

pub proof fn whole_message_is_decoded(message: Message, bytes: [u8]) {
  require bytes == bytes_of(message)

  claim decode(bytes) returns message
}

pub proof fn truncated_message_is_refused(message: Message, bytes: [u8]) {
  require bytes.size < bytes_of(message).size and bytes == bytes_of(message)[..bytes.size]

  claim decode(bytes) fails DecodeError.truncated
}

pub proof fn overlong_message_is_refused(message: Message, bytes: [u8]) {
  require bytes.size > bytes_of(message).size
    and bytes[..bytes_of(message).size] == bytes_of(message)

  claim decode(bytes) fails DecodeError.overlong
}

// There's only one way to cut bytes into whole messages and a rest that doesn't start with one.
pub proof fn stream_has_one_reading(sent: [Message], rest: [u8], heard: [Message], unread: [u8]) {
  require stream_of(sent) + rest == stream_of(heard) + unread
  require not starts_with_message(rest) and not starts_with_message(unread)

  claim sent == heard and rest == unread
  decreases sent.size

  if sent.size > 0 { first_message_comes_first(sent, rest) }
  if heard.size > 0 { first_message_comes_first(heard, unread) }
  if sent.size > 0 and heard.size > 0 {
    bytes_start_with_one_message(sent[0], heard[0], stream_of(sent) + rest)
    stream_has_one_reading(sent[1..], rest, heard[1..], unread)
  }
}

proof fn first_message_comes_first(sent: [Message], rest: [u8]) {
  require sent.size > 0

  claim stream_of(sent) + rest == bytes_of(sent[0]) + (stream_of(sent[1..]) + rest)
  claim bytes_of(sent[0]).is_prefix_of(stream_of(sent) + rest)
}

proof fn bytes_start_with_one_message(first: Message, second: Message, bytes: [u8]) {
  require bytes_of(first).is_prefix_of(bytes) and bytes_of(second).is_prefix_of(bytes)

  claim first == second
}

pub proof fn truncated_message_starts_with_none(message: Message, size: Int) {
  require 0 <= size < bytes_of(message).size

  claim not starts_with_message(bytes_of(message)[..size])
}

pub fn Message.code(self) -> u8 {
  claim result == bytes_of(self)[0]

  kind: Kind = match self {
    :count_ports => :count_ports
    :get_status(_) => :get_status
    :reset(_) => :reset
    :end_reset(_) => :end_reset
    :set_address(_, _) => :set_address
    :get_descriptor(_, _) => :get_descriptor
    :configure(_, _) => :configure
    :get_changes => :get_changes
    :read(_, _) => :read
    :write(_, _, _) => :write
    :expect_stall => :expect_stall
    :unplug(_, _) => :unplug
    :plug(_, _) => :plug
    :fault(_, _, _) => :fault
  }

  kind.code
}

// Returns none if the message is for the hub or the bench, and not for a device.
pub fn Message.target(self) -> Target? {
  claim result == match bytes_of(self) {
    [0x03..=0x07, _, _, port, ..] => some(Target.port(port))
    [0x10 | 0x11, _, _, address, ..] => some(Target.address(address))
    else => none
  }

  match self {
    :reset(port)
      | :end_reset(port)
      | :set_address(port, _)
      | :get_descriptor(port, _)
      | :configure(port, _) => :port(port)
    :read(address, _) | :write(address, _, _) => :address(address)
    :count_ports
      | :get_status(_)
      | :get_changes
      | :expect_stall
      | :unplug(_, _)
      | :plug(_, _)
      | :fault(_, _, _) => none
  }
}

// The message as a transcript or a result shows it.
pub fn Message.describe(self) -> Text {
  match self {
    :count_ports => "count_ports"
    :get_status(port) => "get_status port={port}"
    :reset(port) => "reset port={port}"
    :end_reset(port) => "end_reset port={port}"
    :set_address(port, address) => "set_address port={port} address={address}"
    :get_descriptor(port, index) => "get_descriptor port={port} index={index}"
    :configure(port, configuration) => "configure port={port} configuration={configuration}"
    :get_changes => "get_changes"
    :read(address, endpoint) => "read address={address} endpoint={endpoint}"
    :write(address, endpoint, payload) =>
      "write address={address} endpoint={endpoint} payload={codec.hex(payload)}"
    :expect_stall => "expect_stall"
    :unplug(port, delay) => "unplug port={port} delay={delay}"
    :plug(port, device) => "plug port={port} device={device}"
    :fault(port, code, count) => "fault port={port} code={codec.hex([code])} count={count}"
  }
}
