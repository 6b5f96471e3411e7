import ./samples { configured, three_ports }

fn new_rig() -> Rig { Rig(descriptors.parse(three_ports)) }

// Sends the messages, whether or not they stall, and returns the devices that leave after the last.
fn Rig.send(edit self, sent: [Message]) -> List<Departure> {
  var departures = List<Departure>()
  for at, message in sent {
    _ = @handle(at + 1, message) catch _ { Reply.stall }
    departures = @remove_due(message)
  }

  departures
}

// Sends the messages to a new rig, and returns its reply to the last.
fn reply_to(sent: [Message]) -> Reply {
  var rig = new_rig()
  _ = rig.send(sent[..sent.size - 1])
  rig.handle(sent.size, sent[sent.size - 1])
}

test "a device that's unplugged stops answering, and frees its address" {
  gone = configured(1, 9) + [:get_changes, :unplug(1, 0)]
  expect reply_to(gone + [:get_status(1)]) == :status(:empty, 0)
  expect reply_to(gone + [:get_changes]) == :data([1])
  expect reply_to(gone + [:reset(1)]) fails :empty_port
  expect reply_to(gone + [:read(9, 2)]) fails :not_configured
  expect reply_to(gone + configured(2, 9) + [:read(9, 2)]) == :data([0xcc])
}

test "a device that comes back needs a reset there, and has forgotten what was written to it" {
  port: u8 = each(1, 3)
  back = configured(1, 9) + [:write(9, 2, [1]), :get_changes, :unplug(1, 0), :plug(port, 1)]
  expect reply_to(back + [:set_address(port, 9)]) fails :not_reset
  expect reply_to(back + [:read(9, 2)]) fails :not_configured
  expect reply_to(back + configured(port, 9) + [:read(9, 2)]) == :data([0xbb])
  expect reply_to(back + [:get_changes]) == :data(if port == 1 { [1] } else { [1, 3] })
}

test "an unplug needs a device that isn't already leaving" {
  expect reply_to([:unplug(each(0, 4), 0)]) fails :no_such_port
  expect reply_to([:unplug(3, 0)]) fails :empty_port
  expect reply_to([:unplug(1, 1), :unplug(1, each(0, 2))]) fails :already_leaving
  expect reply_to([:unplug(1, 1), :plug(3, 1)]) fails :already_plugged
}

test "a delay counts the messages with codes below 20, whatever their port or reply" {
  delay: u8 = each(1, 2, 255)
  counted: Message = each(:count_ports, :reset(2), :reset(9), :get_changes, :write(5, 1, []))
  var rig = new_rig()
  expect rig.send(configured(1, 9) + [:unplug(1, delay)]) == []
  for _ in 1..delay { expect rig.send([counted]) == [] }

  uncounted: [Message] = [:expect_stall, :plug(3, 3), :unplug(1, 0), :unplug(2, 9)]
  for message in uncounted { expect rig.send([message]) == [] }
  expect rig.send([counted]) == [Departure { port: 1, address: 9 }]
}

test "devices that leave together go in the order of their ports" {
  var rig = new_rig()
  departures = rig.send([:plug(3, 3), :unplug(2, 1), :unplug(3, 1), :unplug(1, 1), :count_ports])
  expect departures.map(departure => departure.port) == [1, 2, 3]
}

test "a fault needs a device, and the code of a message for one" {
  expect reply_to([:fault(each(0, 4), 0x03, 1)]) fails :no_such_port
  expect reply_to([:fault(3, 0x03, 1)]) fails :empty_port
}

test "only the seven codes for a device can have a fault" {
  var rig = new_rig(), accepted = List<u8>()
  for code in 0..=255 {
    _ = rig.handle(code + 1, :fault(1, u8(code), 0)) catch :no_such_fault { continue }
    accepted.push(u8(code))
  }

  expect accepted == [0x03, 0x04, 0x05, 0x06, 0x07, 0x10, 0x11]
}

test "a fault stalls as many messages as it says, and they leave the hub as it was" {
  (steps, message) = each(
    (5, Message.reset(1)),
    (1, Message.end_reset(1)),
    (2, Message.set_address(1, 9)),
    (5, Message.get_descriptor(1, 0)),
    (5, Message.configure(1, 1)),
    (5, Message.read(9, 2)),
    (5, Message.write(9, 2, [2])),
  )

  count: u8 = each(1, 2, 255)
  var rig = new_rig()
  _ = rig.send((configured(1, 9) + [:write(9, 2, [1])])[..steps])
  _ = rig.send([:fault(1, message.code(), count)])
  before = rig.hub
  for at in 0..count { expect rig.handle(Int(at) + 10, message) fails :injected }
  expect rig.hub == before
  expect rig.handle(Int(count) + 10, message) succeeds
}

test "a fault isn't used up by a message that would stall anyway" {
  (mistake, message) = each(
    (Message.get_descriptor(1, 9), Message.get_descriptor(1, 0)),
    (Message.configure(1, 9), Message.configure(1, 1)),
    (Message.read(9, 9), Message.read(9, 1)),
    (Message.write(9, 1, []), Message.write(9, 2, [])),
  )

  armed = configured(1, 9) + [:fault(1, message.code(), 1)]
  expect (reply_to(armed + [mistake]) catch Refusal(refusal) {
    expect refusal != :injected
    Reply.stall
  }) == :stall

  expect reply_to(armed + [mistake, message]) fails :injected
}

test "a fault follows its device to a new address, and spares other devices and codes" {
  moved = configured(1, 9) + [:fault(1, 0x10, 1)] + configured(1, 8) + configured(2, 9)
  expect reply_to(moved + [:read(9, 2)]) == :data([0xcc])
  expect reply_to(moved + [:write(8, 2, [])]) == :ack
  expect reply_to(moved + [:read(8, 2)]) fails :injected
}

test "a fault replaces the last with its code, and is forgotten when its device leaves" {
  armed: List<Message> = [:fault(1, 0x03, 5), :fault(2, 0x03, 1)]
  expect reply_to(armed + [:fault(1, 0x03, 0), :reset(1)]) == :ack
  expect reply_to(armed + [:fault(1, 0x03, 1), :reset(1), :reset(1)]) == :ack
  expect reply_to(armed + [:fault(1, 0x04, 0), :reset(1)]) fails :injected

  port: u8 = each(1, 3)
  expect reply_to(armed + [:unplug(1, 0), :plug(port, 1), :reset(port)]) == :ack
  expect reply_to(armed + [:unplug(1, 0), :reset(2)]) fails :injected
}

fn first_unmet_in(sent: [Message]) -> Int? {
  var rig = new_rig()
  _ = rig.send(sent)
  rig.first_unmet()?.number
}

test first_unmet_in {
  [:unplug(1, 0), :unplug(2, 1), :count_ports]                            => none
  [:unplug(3, 1), :fault(3, 0x03, 1), :fault(1, 0x03, 0)]                 => none
  [:fault(1, 0x03, 9), :reset(1), :fault(1, 0x03, 0)]                     => none
  [:unplug(2, 2), :fault(1, 0x03, 1), :count_ports]                       => 1
  [:fault(2, 0x03, 1), :unplug(1, 1)]                                     => 1
  [:fault(1, 0x03, 1), :fault(2, 0x04, 1), :fault(1, 0x05, 1), :reset(1)] => 2
  [:fault(1, 0x03, 1), :reset(1), :fault(1, 0x03, 1)]                     => 3
}

test "a fault that's replaced, cleared or forgotten too soon stays unmet, whatever comes later" {
  loss: List<Message> = each([], [:fault(1, 0x03, 0)], [:unplug(1, 0), :plug(1, 1)])
  expect first_unmet_in([Message.fault(1, 0x03, 1)] + loss + [:fault(1, 0x03, 1), :reset(1)]) == 1
}
