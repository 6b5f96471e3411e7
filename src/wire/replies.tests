expect Reply.ack.encode() == [0x80, 0, 0]
expect Reply.stall.encode() == [0x81, 0, 0]
expect Reply.data([254, 10]).encode() == [0x82, 0, 2, 254, 10]
expect Reply.data(List.filled(1024, u8(7))).encode()[..4] == [0x82, 4, 0, 7]
expect Reply.ports(4).encode() == [0x83, 0, 1, 4]

test "the states are numbered as README.md says" {
  states: [PortState] = [:empty, :attached, :reset, :default, :addressed, :configured]
  for number, state in states {
    expect Reply.status(state, 9).encode() == [0x84, 0, 2, u8(number), 9]
  }
}
