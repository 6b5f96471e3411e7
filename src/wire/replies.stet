// The hub's replies, which are framed as messages are.
pub module

import codec
import ./messages { Payload }

// A state's position here is its number on the wire.
pub type PortState = empty | attached | reset | default | addressed | configured

pub type Reply =
  | ack
  | stall
  | data(Payload)
  | ports(count: u8)
  | status(state: PortState, address: u8)  // The address is 0 if the device has none.

pub fn Reply.encode(self) -> List<u8> {
  // A stall carries nothing, and nothing else looks like one.
  claim (self is :stall) == (result == [0x81, 0, 0])

  match self {
    :ack => frame(0x80, [])
    :stall => frame(0x81, [])
    :data(payload) => frame(0x82, payload)
    :ports(count) => frame(0x83, [count])
    :status(state, address) => frame(0x84, [u8(Int(state)), address])
  }
}

fn frame(code: u8, body: [u8]) -> List<u8> {
  var bytes: List<u8> = [code]
  bytes.put_be16(u16(body.size))
  bytes.extend(body)
  bytes
}

// The reply as a transcript shows it.
pub fn Reply.describe(self) -> Text {
  match self {
    :ack => "ack"
    :stall => "stall"
    :data(payload) => "data payload={codec.hex(payload)}"
    :ports(count) => "ports count={count}"
    :status(state, address) => "status state={state.name} address={address}"
  }
}
