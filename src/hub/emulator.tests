// Ports 1 and 2 have devices, and port 3 is empty.
const devices: [u8] = embed "three_ports.json"

fn hub_after(messages: [Message]) -> Hub {
  var hub = Hub(descriptors.parse(devices))
  for message in messages { _ = hub.handle(message) }
  hub
}

// Sends the messages to a new hub, and returns its reply to the last.
fn reply_to(messages: [Message]) -> Reply {
  var hub = hub_after(messages[..messages.size - 1])
  hub.handle(messages[messages.size - 1])
}

fn woken(port: u8) -> List<Message> { [:reset(port), :end_reset(port)] }

fn addressed(port: u8, address: u8) -> List<Message> { woken(port) + [:set_address(port, address)] }

fn configured(port: u8, address: u8) -> List<Message> {
  addressed(port, address) + [:configure(port, 1)]
}

test "a device goes through the states in order" {
  states: [Reply] = [
    :status(:attached, 0),
    :status(:reset, 0),
    :status(:default, 0),
    :status(:addressed, 9),
    :status(:configured, 9),
  ]

  for steps, state in states {
    expect reply_to(configured(1, 9)[..steps] + [:get_status(1)]) == state
    expect reply_to(configured(1, 9)[..steps] + [:get_status(2)]) == :status(:attached, 0)
  }
}

test "the hub knows its ports" {
  expect reply_to([:count_ports]) == :ports(3)
  expect reply_to([:get_status(3)]) == :status(:empty, 0)
  expect reply_to([:reset(3)]) fails :empty_port

  missing: u8 = each(0, 4, 255)
  expect reply_to([:get_status(missing)]) fails :no_such_port
  expect reply_to([:reset(missing)]) fails :no_such_port
}

test "an address needs a finished reset of the same port, each time" {
  expect reply_to([:set_address(1, 9)]) fails :not_reset
  expect reply_to([:end_reset(1)]) fails :not_in_reset
  expect reply_to([:reset(1), :set_address(1, 9)]) fails :in_reset
  expect reply_to(woken(2) + [:set_address(1, 9)]) fails :not_reset
  expect reply_to(addressed(1, 9) + [:set_address(1, 10)]) fails :already_addressed
  expect reply_to(addressed(1, 9) + addressed(1, 10)) == :ack
}

test "an address is between 1 and 127" {
  expect reply_to(addressed(1, each(1, 127))) == :ack
  expect reply_to(addressed(1, each(0, 128, 255))) fails :address_out_of_range
}

test "an address is in use until its port is reset" {
  expect reply_to(addressed(1, 9) + addressed(2, 9)) fails :address_in_use
  expect reply_to(configured(1, 9) + addressed(2, 9)) fails :address_in_use
  expect reply_to(configured(1, 9) + [:reset(1)] + addressed(2, 9)) == :ack
}

test "descriptors are read by port, after a reset" {
  expect reply_to([:get_descriptor(1, 0)]) fails :not_reset
  expect reply_to(woken(1) + [:get_descriptor(1, 0)]) == :data([0xd1])
  expect reply_to(woken(1) + [:get_descriptor(1, 2)]) == :data([0xc2])
  expect reply_to(woken(1) + [:get_descriptor(1, 3)]) fails :no_such_descriptor
}

test "a configuration needs an address, and decides the endpoints" {
  expect reply_to(woken(1) + [:configure(1, 1)]) fails :no_address
  expect reply_to(addressed(1, 9) + [:configure(1, each(0, 3))]) fails :no_such_configuration
  expect reply_to(configured(1, 9) + [:read(9, 1)]) == :data([0xaa])
  expect reply_to(configured(1, 9) + [:configure(1, 2), :read(9, 1)]) fails :no_such_endpoint
}

test "a request stalls unless its address is configured" {
  request: Message = each(Message.read(9, 2), Message.write(9, 2, [1]))
  expect reply_to(configured(1, 9)[..each(0..4)] + [request]) fails :not_configured
  expect reply_to(configured(1, 8) + [request]) fails :not_configured
  expect reply_to(configured(1, 9) + [:reset(1), request]) fails :not_configured
  expect reply_to(woken(1) + [:read(0, 2)]) fails :not_configured
}

test "a write reaches one endpoint of one device, and lasts until a reset" {
  written = configured(1, 9) + configured(2, 10) + [:write(9, 2, [1, 2])]
  expect reply_to(written + [:read(9, 2)]) == :data([1, 2])
  expect reply_to(written + [:read(9, 1)]) == :data([0xaa])
  expect reply_to(written + [:read(10, 2)]) == :data([0xcc])
  expect reply_to(written + [:write(9, 1, [])]) fails :not_writable
  expect reply_to(written + configured(1, 9) + [:read(9, 2)]) == :data([0xbb])
}
