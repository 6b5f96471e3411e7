test decode {
  [0x01, 0, 0]                => :count_ports
  [0x02, 0, 1, 4]             => :get_status(4)
  [0x03, 0, 1, 4]             => :reset(4)
  [0x04, 0, 1, 4]             => :end_reset(4)
  [0x05, 0, 2, 4, 200]        => :set_address(4, 200)
  [0x06, 0, 2, 4, 1]          => :get_descriptor(4, 1)
  [0x07, 0, 2, 4, 1]          => :configure(4, 1)
  [0x08, 0, 0]                => :get_changes
  [0x10, 0, 2, 9, 1]          => :read(9, 1)
  [0x11, 0, 2, 9, 1]          => :write(9, 1, [])
  [0x11, 0, 4, 9, 1, 254, 10] => :write(9, 1, [254, 10])
  [0x20, 0, 0]                => :expect_stall
  [0x21, 0, 2, 4, 9]          => :unplug(4, 9)
  [0x22, 0, 2, 4, 1]          => :plug(4, 1)
  [0x23, 0, 3, 4, 5, 9]       => :fault(4, 5, 9)
}

test "a message that ends early is truncated" {
  whole: [u8] = [0x11, 0, 4, 9, 1, 254, 10]
  expect decode(whole[..each(0..7)]) fails :truncated
}

test "a body has to have the size that its code calls for" {
  expect decode([0x05, 0, 1, 4]) fails :truncated
  expect decode([0x11, 0, 1, 9]) fails :truncated
  expect decode([0x03, 0, 2, 4, 0]) fails :overlong
  expect decode([0x03, 0, 1, 4, 0]) fails :overlong
}

test "a payload has at most 1,024 bytes" {
  payload = List.filled(1024, u8(7))
  expect decode(concat([[0x11, 4, 2, 9, 1], payload])) == :write(9, 1, payload)
  expect decode(concat([[0x11, 4, 3, 9, 1], payload, [7]])) fails :overlong
}

expect decode("hello") fails :unknown_code
expect Message.write(9, 1, [254, 10]).describe() == "write address=9 endpoint=1 payload=fe0a"
expect Message.fault(12, 0x03, 10).describe() == "fault port=12 code=03 count=10"
expect Message.fault(1, 0xab, 0).describe() == "fault port=1 code=ab count=0"
