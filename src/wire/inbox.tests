const stream: [u8] = [0x03, 0, 1, 2, 0x11, 0, 4, 9, 1, 254, 10, 0x01, 0, 0]

fn take_all(edit inbox: Inbox) -> List<Message> {
  var taken = List<Message>()
  while inbox.next() is some(message) { taken.push(message) }
  taken
}

test "the messages are the same wherever the chunks end" {
  var inbox = Inbox(), taken = List<Message>()
  for chunk in stream.chunks(each(1..15)) {
    inbox.add(chunk)
    taken.append(take_all(edit inbox))
  }

  expect taken == [:reset(2), :write(9, 1, [254, 10]), :count_ports]
  expect inbox.finish() succeeds
}

test "a stream that ends inside a message is truncated, and gives no part of it" {
  var inbox = Inbox()
  inbox.add(stream[..each(5..11)])
  expect take_all(edit inbox) == [:reset(2)]
  expect inbox.finish() fails :truncated
}

test "an overlong message is refused as soon as its header has come" {
  var inbox = Inbox()
  inbox.add([0x11, 0xff, 0xff])
  expect inbox.next() fails :overlong
}
