import ./samples { addressed, configured, three_ports, woken }

fn hub_after(messages: [Message]) -> Hub {
  var hub = Hub(descriptors.parse(three_ports))
  for message in messages { _ = hub.handle(message) }
  hub
}

// Sends the messages to a new hub, and returns its reply to the last.
fn reply_to(messages: [Message]) -> Reply {
  var hub = hub_after(messages[..messages.size - 1])
  hub.handle(messages[messages.size - 1])
}

test "a device goes through the states in order" {
  states: [Reply] = [
    :status(:attached, 0),
    :status(:reset, 0),
    :status(:default, 0),
    :status(:addressed, 9),
    :status(:configured, 9),
  ]

  for steps, state in states {
    expect reply_to(configured(1, 9)[..steps] + [:get_status(1)]) == state
    expect reply_to(configured(1, 9)[..steps] + [:get_status(2)]) == :status(:attached, 0)
  }
}

fn verdict_on(messages: [Message]) -> Text {
  _ = reply_to(messages) catch Refusal(refusal) { return refusal.name }
  "ok"
}

// The verdicts when the device is attached, in reset, in default, addressed and configured.
fn verdicts_by_state(message: Message) -> Text {
  List.filled_by(5, steps => verdict_on(configured(1, 9)[..steps] + [message])).join(" ")
}

test verdicts_by_state {
  :count_ports          => "ok ok ok ok ok"
  :get_status(1)        => "ok ok ok ok ok"
  :reset(1)             => "ok ok ok ok ok"
  :end_reset(1)         => "not_in_reset ok not_in_reset not_in_reset not_in_reset"
  :set_address(1, 10)   => "not_reset in_reset ok already_addressed already_addressed"
  :get_descriptor(1, 0) => "not_reset in_reset ok ok ok"
  :get_descriptor(1, 1) => "not_reset in_reset ok ok ok"
  :configure(1, 1)      => "not_reset in_reset no_address ok ok"
  :read(9, 2)           => "not_configured not_configured not_configured not_configured ok"
  :write(9, 2, [])      => "not_configured not_configured not_configured not_configured ok"
  :get_changes          => "ok ok ok ok ok"
  :plug(3, 3)           => "ok ok ok ok ok"
  :expect_stall         => "ok ok ok ok ok"
}

test "a message for a device says whether its port is empty or missing" {
  (port, verdict) = each((u8(3), "empty_port"), (u8(0), "no_such_port"), (u8(4), "no_such_port"))
  messages: [Message] = [
    :end_reset(port),
    :set_address(port, 9),
    :get_descriptor(port, 0),
    :configure(port, 1),
  ]
  for message in messages { expect verdict_on([message]) == verdict }
}

test "the hub knows its ports" {
  expect reply_to([:count_ports]) == :ports(3)
  expect reply_to([:get_status(3)]) == :status(:empty, 0)
  expect reply_to([:reset(3)]) fails :empty_port

  missing: u8 = each(0, 4, 255)
  expect reply_to([:get_status(missing)]) fails :no_such_port
  expect reply_to([:reset(missing)]) fails :no_such_port
}

test "an address needs a finished reset of the same port, each time" {
  expect reply_to([:set_address(1, 9)]) fails :not_reset
  expect reply_to([:end_reset(1)]) fails :not_in_reset
  expect reply_to([:reset(1), :set_address(1, 9)]) fails :in_reset
  expect reply_to(woken(2) + [:set_address(1, 9)]) fails :not_reset
  expect reply_to(addressed(1, 9) + [:set_address(1, 10)]) fails :already_addressed
  expect reply_to(addressed(1, 9) + addressed(1, 10)) == :ack
}

test "an address is between 1 and 127" {
  expect reply_to(addressed(1, each(1, 127))) == :ack
  expect reply_to(addressed(1, each(0, 128, 255))) fails :address_out_of_range
}

test "an address is in use until its port is reset" {
  expect reply_to(addressed(1, 9) + addressed(2, 9)) fails :address_in_use
  expect reply_to(configured(1, 9) + addressed(2, 9)) fails :address_in_use
  expect reply_to(configured(1, 9) + [:reset(1)] + addressed(2, 9)) == :ack
}

test "descriptors are read by port, after a reset" {
  expect reply_to([:get_descriptor(1, 0)]) fails :not_reset
  expect reply_to(woken(1) + [:get_descriptor(1, 0)]) == :data([0xd1])
  expect reply_to(woken(1) + [:get_descriptor(1, 2)]) == :data([0xc2])
  expect reply_to(woken(1) + [:get_descriptor(1, 3)]) fails :no_such_descriptor
}

test "a configuration needs an address, and decides the endpoints" {
  expect reply_to(woken(1) + [:configure(1, 1)]) fails :no_address
  expect reply_to(addressed(1, 9) + [:configure(1, each(0, 3))]) fails :no_such_configuration
  expect reply_to(configured(1, 9) + [:read(9, 1)]) == :data([0xaa])
  expect reply_to(configured(1, 9) + [:configure(1, 2), :read(9, 1)]) fails :no_such_endpoint
}

test "a request stalls unless its address is configured" {
  request: Message = each(Message.read(9, 2), Message.write(9, 2, [1]))
  expect reply_to(configured(1, 9)[..each(0..4)] + [request]) fails :not_configured
  expect reply_to(configured(1, 8) + [request]) fails :not_configured
  expect reply_to(configured(1, 9) + [:reset(1), request]) fails :not_configured
  expect reply_to(woken(1) + [:read(0, 2)]) fails :not_configured
}

test "a write reaches one endpoint of one device, and lasts until a reset" {
  written = configured(1, 9) + configured(2, 10) + [:write(9, 2, [1, 2])]
  expect reply_to(written + [:read(9, 2)]) == :data([1, 2])
  expect reply_to(written + [:read(9, 1)]) == :data([0xaa])
  expect reply_to(written + [:read(10, 2)]) == :data([0xcc])
  expect reply_to(written + [:write(9, 1, [])]) fails :not_writable
  expect reply_to(written + configured(1, 9) + [:read(9, 2)]) == :data([0xbb])
}

test "a configure puts the endpoints back, even if the configuration is the same" {
  written = configured(1, 9) + configured(2, 10) + [:write(9, 2, [1]), :write(10, 2, [2])]
  expect reply_to(written + [:configure(1, 1), :read(9, 2)]) == :data([0xbb])
  expect reply_to(written + [:configure(1, 2), :configure(1, 1), :read(9, 2)]) == :data([0xbb])
  expect reply_to(written + [:configure(1, 1), :read(10, 2)]) == :data([2])
}

test "a device that's plugged in is attached, and needs a reset" {
  plugged: List<Message> = [:plug(3, 3)]
  expect reply_to(plugged + [:get_status(3)]) == :status(:attached, 0)
  expect reply_to(plugged + [:set_address(3, 9)]) fails :not_reset
  expect reply_to(plugged + woken(3) + [:get_descriptor(3, 0)]) == :data([0xd3])
}

test "a plug needs an empty port and an unplugged device" {
  expect reply_to([:plug(each(0, 4), 3)]) fails :no_such_port
  expect reply_to([:plug(1, 3)]) fails :port_in_use
  expect reply_to([:plug(3, each(0, 4))]) fails :no_such_device
  expect reply_to([:plug(3, 2)]) fails :already_plugged
}

test "get_changes lists each change once, and at first the ports that began with a device" {
  expect reply_to([:get_changes]) == :data([1, 2])
  expect reply_to([:plug(3, 3), :get_changes]) == :data([1, 2, 3])
  expect reply_to([:get_changes, :plug(3, 3), :get_status(3), :get_changes]) == :data([3])
  expect reply_to([Message.get_changes] + configured(1, 9) + [:get_changes]) == :data([])
}

// The device on port 1 begins in this configuration.
fn ready_hub(configuration: Int) -> Hub {
  var layout = descriptors.parse(three_ports)
  layout.devices[0].configured = configuration
  Hub(layout)
}

test "a device that begins configured has its port's number for an address, and the file's data" {
  var hub = ready_hub(1)
  expect hub.handle(:read(1, 1)) == :data([0xaa])
  expect hub.handle(:write(1, 2, [7])) == :ack and hub.handle(:read(1, 2)) == :data([7])
  expect hub.handle(:get_status(1)) == :status(:configured, 1)
  expect hub.handle(:get_status(2)) == :status(:attached, 0)
  expect hub.handle(:get_changes) == :data([1, 2])

  hub = ready_hub(2)
  expect hub.handle(:read(1, 1)) fails :no_such_endpoint
}

test "a device that begins configured keeps its address until it's reset" {
  var hub = ready_hub(1)
  for message in woken(2) { _ = hub.handle(message) }
  expect hub.handle(:set_address(1, 9)) fails :already_addressed
  expect hub.handle(:set_address(2, 1)) fails :address_in_use
  expect hub.handle(:reset(1)) == :ack
  expect hub.handle(:read(1, 1)) fails :not_configured
  expect hub.handle(:set_address(2, 1)) == :ack
}

test "a device that began configured is only attached when it's plugged in again" {
  port: u8 = each(1, 3)
  var hub = ready_hub(1)
  expect hub.remove(1) == Departure { port: 1, address: 1 }
  expect hub.handle(:plug(port, 1)) == :ack
  expect hub.handle(:get_status(port)) == :status(:attached, 0)
  expect hub.handle(:read(port, 1)) fails :not_configured
}

// With so few values, generated steps often meet on one port or address.
table TestPort | number: u8 {
  first        | 1
  second       | 2
  vacant       | 3
}

table TestAddress | number: u8 {
  zero            | 0
  low             | 1
  high            | 127
  too_high        | 128
}

type Step =
  | reset(TestPort)
  | end_reset(TestPort)
  | set_address(TestPort, TestAddress)
  | configure(TestPort)
  | read(TestAddress)
  | enumerate(TestPort, TestAddress)

fn Step.messages(self) -> List<Message> {
  match self {
    :reset(port) => [:reset(port.number)]
    :end_reset(port) => [:end_reset(port.number)]
    :set_address(port, address) => [:set_address(port.number, address.number)]
    :configure(port) => [:configure(port.number, 1)]
    :read(address) => [:read(address.number, 2)]
    :enumerate(port, address) => configured(port.number, address.number)
  }
}

// A probe on the bus, whose calls the tests can ask about.
port Probe {
  saw_reset(port: u8)
  saw_address_accepted(port: u8)
}

test "a port's reset comes before its address is accepted" (steps: List<Step>) {
  var hub = hub_after([])
  for message in steps.flat_map(step => step.messages()) {
    _ = hub.handle(message) catch _ { continue }
    if message is :reset(port) { Probe.saw_reset(port) }
    if message is :set_address(port, _) { Probe.saw_address_accepted(port) }
  }

  expect before Probe.saw_address_accepted(port) { Probe.saw_reset(port) called }
}

// The messages about a port that were accepted from its latest reset on.
fn since_reset(accepted: [Message], port: u8) -> List<Message> {
  start = accepted.find_last_where(message => message == :reset(port)) else return []
  accepted[start..].filter(message => match message {
    :reset(named) | :end_reset(named) | :set_address(named, _) | :configure(named, _) =>
      named == port
    else => false
  })
}

// A model with no states, which judges a message by the ones that were accepted before it.
fn should_accept(accepted: [Message], message: Message) -> Bool {
  match message {
    :reset(port) => port != 3
    :end_reset(port) => since_reset(accepted, port).size == 1
    :set_address(port, address) => since_reset(accepted, port).size == 2
      and 1 <= address <= 127
      and not has_holder(accepted, address, 3)
    :configure(port, _) => since_reset(accepted, port).size >= 3
    :read(address, _) => has_holder(accepted, address, 4)
    else => panic("no step sends this")
  }
}

// Whether some port was given the address, and has come at least this many steps from its reset.
fn has_holder(accepted: [Message], address: u8, steps: Int) -> Bool {
  TestPort.all.any(port => {
    history = since_reset(accepted, port.number)
    history.has(:set_address(port.number, address)) and history.size >= steps
  })
}

test "the hub agrees with a model that only remembers messages" (steps: List<Step>) {
  var hub = hub_after([]), accepted = List<Message>()
  for message in steps.flat_map(step => step.messages()) {
    reply = hub.handle(message) catch _ { Reply.stall }
    expect (reply != :stall) == should_accept(accepted, message)
    if reply != :stall { accepted.push(message) }
  }
}
