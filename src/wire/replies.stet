// The hub's replies, which are framed as messages are.
pub module

import codec
import ./messages { Payload }

// A state's position here is its number on the wire.
pub type PortState = empty | attached | reset | default | addressed | configured

pub type Reply =
  | ack
  | stall
  | data(Payload)
  | ports(count: u8)
  | status(state: PortState, address: u8)  // The address is 0 if the device has none.

// The bytes that stand for a reply, as README.md gives them.
pub spec fn bytes_of(reply: Reply) -> [u8] {
  match reply {
    :ack => [0x80, 0, 0]
    :stall => [0x81, 0, 0]
    :data(payload) => [0x82, u8(payload.size / 256), u8(payload.size % 256)] + payload
    :ports(count) => [0x83, 0, 1, count]
    :status(state, address) => [0x84, 0, 2, number_of(state), address]
  }
}

// The bytes of these replies, one after another.
pub spec fn stream_of(replies: [Reply]) -> [u8] { replies.flat_map(reply => bytes_of(reply)) }

spec fn number_of(state: PortState) -> u8 {
  match state {
    :empty => 0
    :attached => 1
    :reset => 2
    :default => 3
    :addressed => 4
    :configured => 5
  }
}

pub fn Reply.encode(self) -> List<u8> {
  claim result == bytes_of(self)

  // A stall carries nothing, and nothing else looks like one.
  claim (self is :stall) == (result == [0x81, 0, 0])

  match self {
    :ack => frame(0x80, [])
    :stall => frame(0x81, [])
    :data(payload) => frame(0x82, payload)
    :ports(count) => frame(0x83, [count])
    :status(state, address) => frame(0x84, [u8(Int(state)), address])
  }
}

fn frame(code: u8, body: [u8]) -> List<u8> {
  var bytes: List<u8> = [code]
  bytes.put_be16(u16(body.size))
  bytes.extend(body)
  bytes
}

// The reply as a transcript shows it.
pub fn Reply.describe(self) -> Text {
  match self {
    :ack => "ack"
    :stall => "stall"
    :data(payload) => "data payload={codec.hex(payload)}"
    :ports(count) => "ports count={count}"
    :status(state, address) => "status state={state.name} address={address}"
  }
}
