// The terms that the claims about a hub use. Nothing here runs, and it's kept apart from the code
// that it checks, so that one slip can't change both.
part of emulator

pub spec fn Hub.is_in_use(self, address: u8) -> Bool {
  any port: u8 { @address(port) == address }
}

pub spec fn Hub.is_configured(self, address: u8) -> Bool {
  any port: u8 { @state(port) is :configured and @address(port) == address }
}

pub spec fn Hub.device_number(self, port: u8) -> u8? { @slots.get(port)?.device_number }

pub spec fn Hub.device(self, port: u8) -> Device? { @devices.get((try @device_number(port)) - 1) }

// One of the configurations that the file gives the port's device.
pub spec fn Hub.configuration(self, port: u8, number: u8) -> Configuration? {
  (try @device(port)).configurations.get(number - 1)
}

// One of the endpoints that the port's device has now.
pub spec fn Hub.endpoint(self, port: u8, number: u8) -> Endpoint? {
  :configured(_, endpoints) = (try @slots.get(port)).stage else return none
  numbered(endpoints, number)
}

pub spec fn numbered(endpoints: [Endpoint], number: u8) -> Endpoint? {
  endpoints[try endpoints.find_where(endpoint => endpoint.number == number)]
}

// Whether the port is just as it was: its device, and that device's state, address and data.
pub spec fn Hub.is_same_port(self, before: Hub, port: u8) -> Bool {
  @slots.get(port) == before.slots.get(port) and @has_changed[port] == before.has_changed[port]
}

// Whether the message is for the device on this port.
pub spec fn Hub.is_for(self, message: Message, port: u8) -> Bool {
  match message.target() {
    some(:port(named)) => named == port and @state(port) is not :empty
    some(:address(address)) => address != 0 and @address(port) == address
    none => false
  }
}

// Whether README.md's table of messages lets the hub carry this one out.
pub spec fn Hub.allows(self, message: Message) -> Bool {
  match message {
    :count_ports | :get_changes | :expect_stall => true
    :get_status(port) => 1 <= port <= @port_count
    :reset(port) | :unplug(port, _) => @state(port) is not :empty
    :end_reset(port) => @state(port) is :reset
    :set_address(port, address) =>
      @state(port) is :default and 1 <= address <= 127 and not @is_in_use(address)
    :get_descriptor(port, index) => @state(port) is :default | :addressed | :configured
      and (index == 0 or @configuration(port, index) is not none)
    :configure(port, number) =>
      @state(port) is :addressed | :configured and @configuration(port, number) is not none
    :read(address, number) => any port: u8 {
      @address(port) == address and @endpoint(port, number) is not none
    }
    :write(address, number, _) => any port: u8 {
      @address(port) == address and @endpoint(port, number)?.writable == true
    }
    :plug(port, number) => 1 <= port <= @port_count
      and @state(port) is :empty
      and 1 <= number <= @devices.size
      and every other: u8 { @device_number(other) != number }
    :fault(port, code, _) => @state(port) is not :empty and (3 <= code <= 7 or code is 16 | 17)
  }
}

// Whether this is the table's reply to a message that it allows.
pub spec fn Hub.replies_with(self, message: Message, reply: Reply) -> Bool {
  match message {
    :count_ports => reply == :ports(@port_count)
    :get_status(port) => reply == :status(@state(port), @address(port))
    :get_descriptor(port, 0) => reply is :data(bytes) and @device(port)?.descriptor.bytes == bytes
    :get_descriptor(port, index) =>
      reply is :data(bytes) and @configuration(port, index)?.descriptor.bytes == bytes
    :get_changes => reply is :data(ports)
      and (every at in 1..ports.size { ports[at - 1] < ports[at] })
      and every port: u8 { ports.has(port) == @has_changed[port] }
    :read(address, number) => reply is :data(bytes) and every port: u8 {
      if @address(port) == address { @endpoint(port, number)?.data.bytes == bytes }
    }
    :reset(_)
      | :end_reset(_)
      | :set_address(_, _)
      | :configure(_, _)
      | :write(_, _, _)
      | :expect_stall
      | :unplug(_, _)
      | :plug(_, _)
      | :fault(_, _, _) => reply is :ack
  }
}

pub spec fn Hub.departure(self, port: u8) -> Departure {
  Departure { port, address: if @address(port) == 0 { none } else { @address(port) } }
}

// A test may enumerate a device that begins configured, and that leaves the hub just as it began.
// So no later message can tell the two apart. Nothing calls this, since it's only here to be
// proved.
pub fn begins_as_if_enumerated(layout: Layout, port: u8, configuration: u8) -> ProofOnly<Bool>
    fails Refusal {
  proved require any device in layout.devices {
    device.port == port and device.configured == configuration
  }

  claim succeeds and result

  var hub = Hub(layout)
  spec began = hub
  _ = hub.handle(:reset(port))
  _ = hub.handle(:end_reset(port))
  _ = hub.handle(:set_address(port, port))
  _ = hub.handle(:configure(port, configuration))
  proof_only(identical(hub, began))
}
