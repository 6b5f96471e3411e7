// An emulated hub, which takes each of its devices through enumeration. The spec functions in its
// claims are in emulator_spec.stet.
pub module

part emulator_spec

import wire/messages { Message, Payload, Target }
import wire/replies { PortState, Reply }
import ./descriptors { Configuration, Device, Devices, Endpoint, Hex, Layout }

type Address = u8 where 1 <= it <= 127

// Why the hub stalled a message.
pub table Refusal       | description: Str {
  no_such_port          | "the hub has no such port"
  empty_port            | "the port has no device"
  not_reset             | "the port hasn't been reset"
  in_reset              | "the port is still in reset"
  not_in_reset          | "the port isn't in reset"
  already_addressed     | "the port hasn't been reset since it was given an address"
  address_out_of_range  | "the address isn't between 1 and 127"
  address_in_use        | "the address is in use"
  no_address            | "the device has no address yet"
  no_such_descriptor    | "the device has no such descriptor"
  no_such_configuration | "the device has no such configuration"
  not_configured        | "the address isn't configured"
  no_such_endpoint      | "the configuration has no such endpoint"
  not_writable          | "the endpoint isn't writable"
  port_in_use           | "the port already has a device"
  no_such_device        | "there's no such device"
  already_plugged       | "the device is already plugged in"
  already_leaving       | "the port already has an unplug waiting"
  no_such_fault         | "a fault can't be set for that code"
  injected              | "a fault was injected"
}

// Only a configured device has endpoints, so there's no data for any other to give.
type Stage = attached | reset | default | addressed(Address) | configured(Address, List<Endpoint>)

// A port that has a device.
type Slot { device_number: u8, stage: Stage }

fn Slot.address(self) -> Address? {
  match @stage {
    :attached | :reset | :default => none
    :addressed(address) | :configured(address, _) => address
  }
}

pub type Hub {
  pub readonly port_count: u8,
  // All the file's devices. Those that no slot names are unplugged.
  pub readonly devices: Devices,
  slots: Map<u8, Slot>,
  // Whether each port has gained or lost a device since the last `get_changes`.
  pub readonly has_changed: [Bool; 256],
}
  claim every _, slot in @slots { 1 <= slot.device_number <= @devices.size }

  // No device is on two ports.
  claim every port, slot in @slots {
    every other_port, other in @slots {
      port == other_port or slot.device_number != other.device_number
    }
  }

  // No two devices share an address.
  claim every port, slot in @slots {
    every other_port, other in @slots {
      port == other_port or slot.address() is none or slot.address() != other.address()
    }
  }

pub fn Hub.new(layout: Layout) -> Hub {
  // A device is attached, unless the file has it begin configured.
  claim every port: u8 {
    match result.device(port)?.configured {
      none => result.state(port) is :empty | :attached
      some(chosen) => result.state(port) is :configured
        and result.address(port) == port
        and result.configuration(port, u8(chosen)) is some(configuration)
        and every number: u8 {
          result.endpoint(port, number) == numbered(configuration.endpoints, number)
        }
    }
  }

  // It has the layout's ports and devices, and no others.
  claim result.port_count == layout.ports and result.devices == layout.devices
  claim every device in layout.devices {
    if device.port is some(port) { result.device(port) == device }
  }

  claim every port: u8 {
    result.state(port) is :empty or any device in layout.devices { device.port == port }
  }

  claim every port: u8 {
    result.has_changed[port] == (result.state(port) is not :empty)
  }

  claim never panics

  var slots = Map<u8, Slot>(), has_changed = [false; 256]
  for at, device in layout.devices {
    invariant every port, slot in slots {
      1 <= slot.device_number <= at
        and layout.devices[slot.device_number - 1].port == port
        and slot.stage == first_stage(layout.devices[slot.device_number - 1], port)
    }

    invariant every done in 0..at {
      if layout.devices[done].port is some(port) {
        slots.get(port) is some(slot) and slot.device_number == done + 1
      }
    }

    invariant every port: u8 { has_changed[port] == slots.has(port) }

    if device.port is some(port) {
      slots[port] = Slot { device_number: u8(at + 1), stage: first_stage(device, port) }
      has_changed[port] = true
    }
  }

  Hub { port_count: layout.ports, devices: layout.devices, slots, has_changed }
}

fn first_stage(device: Device, port: u8) -> Stage {
  number = device.configured else return :attached
  :configured(port, device.configurations[number - 1].endpoints)
}

pub fn Hub.state(self, port: u8) -> PortState {
  slot = @slots.get(port) else return :empty
  match slot.stage {
    :attached => :attached
    :reset => :reset
    :default => :default
    :addressed(_) => :addressed
    :configured(_, _) => :configured
  }
}

// Returns 0 if the port has no device with an address.
pub fn Hub.address(self, port: u8) -> u8 {
  slot = @slots.get(port) else return 0
  slot.address() else 0
}

// A failure means that the hub stalls the message.
pub fn Hub.handle(edit self, message: Message) -> Reply fails Refusal {
  claim succeeds == old @allows(message)
  claim if succeeds { (old self).replies_with(message, result) }

  // A message that's accepted has its effect.
  claim if succeeds {
    match message {
      :reset(port) => @state(port) is :reset and @address(port) == 0
      :end_reset(port) => @state(port) is :default
      :set_address(port, _) => @state(port) is :addressed
      :configure(port, _) => @state(port) is :configured
      :plug(port, number) => @state(port) is :attached and @device_number(port) == number
      else => true
    }
  }

  // An endpoint is as the file has it after each configure, and only a write to it changes that.
  claim if succeeds {
    every port: u8 {
      every number: u8 {
        before = old @endpoint(port, number)
        @endpoint(port, number) == match message {
          :reset(named) if named == port => none
          :configure(named, chosen) if named == port =>
            numbered(@configuration(port, chosen)?.endpoints else [], number)
          :write(address, named, bytes) if address == @address(port) and named == number =>
            before.map(endpoint => Endpoint { ..endpoint, data: Hex { bytes } })
          else => before
        }
      }
    }
  }

  claim @port_count == old @port_count and @devices == old @devices

  // Only a `plug` changes which device is on a port, and only a `get_changes` forgets that.
  claim every port: u8 {
    if succeeds and message is :plug(named, _) and named == port {
      @has_changed[port]
    } else {
      @device_number(port) == old @device_number(port)
        and @has_changed[port] == (old @has_changed[port] and message is not :get_changes)
    }
  }

  claim if message is :set_address(port, address) {
    succeeds
      == (old @state(port) is :default and 1 <= address <= 127 and not old @is_in_use(address))
  }

  claim if succeeds and message is :set_address(port, address) { @address(port) == address }

  // Each state has one way in. So a port is only ever in `default` after its own reset.
  claim every port: u8 {
    @state(port) == old @state(port) or match @state(port) {
      :empty => false
      :attached => message is :plug(named, _) and named == port and old @state(port) is :empty
      :reset => message == :reset(port)
      :default => message == :end_reset(port) and old @state(port) is :reset
      :addressed => message is :set_address(named, _) and named == port
      :configured =>
        message is :configure(named, _) and named == port and old @state(port) is :addressed
    }
  }

  // A device only gets the address that its port was given.
  claim every port: u8 {
    @address(port) == old @address(port)
      or message == :set_address(port, @address(port))
      or (message == :reset(port) and @address(port) == 0)
  }

  claim if message is :read(address, _) | :write(address, _, _) {
    old @is_configured(address) or fails
  }

  // An unplugged device never answers: whatever does is on a port.
  claim if succeeds and message.target() is not none {
    any port: u8 { old @is_for(message, port) }
  }

  claim never fails Refusal.injected
  claim if fails { identical(self, old self) }
  claim never panics

  match message {
    :count_ports => return :ports(@port_count)
    :get_status(port) => return @status(port)
    :get_descriptor(port, index) => return :data(@descriptor(port, index))
    :get_changes => return :data(@take_changes())
    :read(address, endpoint) => return :data(@read(address, endpoint))
    :reset(port) => @reset(port)
    :end_reset(port) => @end_reset(port)
    :set_address(port, address) => @set_address(port, address)
    :configure(port, configuration) => @configure(port, configuration)
    :write(address, endpoint, payload) => @write(address, endpoint, payload)
    :plug(port, device) => @plug(port, device)
    // The rig carries these out, since they take effect later.
    :unplug(_, _) | :fault(_, _, _) => @check(message)
    :expect_stall => {}  // It's meant for the bench, and means nothing to the hub.
  }

  :ack
}

// Fails if `handle` would, but leaves the message undone.
pub fn Hub.check(self, message: Message) fails Refusal {
  claim succeeds == @allows(message)
  claim never fails Refusal.injected

  match message {
    :count_ports | :get_changes | :expect_stall => {}
    :get_status(port) => @check_port(port)
    :reset(port) | :unplug(port, _) => @check_device(port)
    :end_reset(port) => @check_in_reset(port)
    :set_address(port, address) => _ = @new_address(port, address)
    :get_descriptor(port, index) => _ = @descriptor(port, index)
    :configure(port, configuration) => _ = @configured_stage(port, configuration)
    :read(address, endpoint) => _ = @read(address, endpoint)
    :write(address, endpoint, _) => _ = @find_writable(address, endpoint)
    :plug(port, device) => @check_plug(port, device)
    :fault(port, code, _) => {
      @check_device(port)
      if code is not 0x03..=0x07 | 0x10 | 0x11 { fail Refusal.no_such_fault }
    }
  }
}

// Returns none for an address that no device has.
pub fn Hub.port_of(self, target: Target) -> u8? {
  match target {
    :port(port) => port
    :address(address) => @port_at(address)
  }
}

// A device that has left its port, and the address that it had.
pub data Departure { port: u8, address: u8? }

// Only a slot has a state, an address and written data, so they all go with it.
pub fn Hub.remove(edit self, port: u8) -> Departure {
  require @state(port) is not :empty

  claim result == old @departure(port)
  claim @state(port) is :empty and @has_changed[port]
  claim @port_count == old @port_count and @devices == old @devices
  claim every other: u8 { other == port or @is_same_port(old self, other) }
  claim never panics

  address = @slots[port].address()
  @slots.swap_remove(port)
  @has_changed[port] = true
  Departure { port, address }
}

fn Hub.check_port(self, port: u8) {
  if not 1 <= port <= @port_count { fail Refusal.no_such_port }
}

fn Hub.check_device(self, port: u8) {
  if @slots.has(port) { return }
  @check_port(port)
  fail Refusal.empty_port
}

fn Hub.status(self, port: u8) -> Reply {
  @check_port(port)
  :status(@state(port), @address(port))
}

fn Hub.take_changes(edit self) -> Payload {
  claim every at in 1..result.size { result[at - 1] < result[at] }
  claim every port: u8 {
    result.has(port) == old @has_changed[port] and not @has_changed[port]
  }

  claim identical(self, Hub { ..old self, has_changed: @has_changed })

  var ports = List<u8>()
  for port, has_changed in @has_changed {
    invariant ports.size <= port and every at in 1..ports.size { ports[at - 1] < ports[at] }
    invariant every each: u8 { ports.has(each) == (each < port and @has_changed[each]) }

    if has_changed { ports.push(u8(port)) }
  }

  @has_changed = [false; 256]
  ports
}

fn Hub.check_plug(self, port: u8, device_number: u8) {
  @check_port(port)
  if @slots.has(port) { fail Refusal.port_in_use }
  if not 1 <= device_number <= @devices.size { fail Refusal.no_such_device }
  if @slots.any((_, slot) => slot.device_number == device_number) { fail Refusal.already_plugged }
}

fn Hub.plug(edit self, port: u8, device_number: u8) {
  @check_plug(port, device_number)
  @slots[port] = Slot { device_number, stage: :attached }
  @has_changed[port] = true
}

// This also frees the device's address, and forgets what was written to it.
fn Hub.reset(edit self, port: u8) {
  @check_device(port)
  @slots[port].stage = :reset
}

fn Hub.check_in_reset(self, port: u8) {
  @check_device(port)
  if @slots[port].stage is not :reset { fail Refusal.not_in_reset }
}

fn Hub.end_reset(edit self, port: u8) {
  @check_in_reset(port)
  @slots[port].stage = :default
}

// A device says nothing until its reset is over.
fn Hub.check_awake(self, port: u8) {
  @check_device(port)
  match @slots[port].stage {
    :attached => fail Refusal.not_reset
    :reset => fail Refusal.in_reset
    :default | :addressed(_) | :configured(_, _) => {}
  }
}

fn Hub.new_address(self, port: u8, number: u8) -> Address {
  @check_awake(port)
  if @slots[port].stage is not :default { fail Refusal.already_addressed }
  address = Address.of(number) else fail Refusal.address_out_of_range
  if @port_at(address) is not none { fail Refusal.address_in_use }
  address
}

fn Hub.set_address(edit self, port: u8, number: u8) {
  address = @new_address(port, number)
  @slots[port].stage = :addressed(address)
}

// Index 0 is the device's own descriptor, and the rest are its configurations'.
fn Hub.descriptor(self, port: u8, index: u8) -> Payload {
  @check_awake(port)
  device = @devices[@slots[port].device_number - 1]
  if index == 0 { return device.descriptor.bytes }
  configuration = device.configurations.get(index - 1) else fail Refusal.no_such_descriptor
  configuration.descriptor.bytes
}

fn Hub.configured_stage(self, port: u8, number: u8) -> Stage {
  @check_awake(port)
  slot = @slots[port]
  address = slot.address() else fail Refusal.no_address
  device = @devices[slot.device_number - 1]
  configuration = device.configurations.get(Int(number) - 1) else fail Refusal.no_such_configuration
  :configured(address, configuration.endpoints)
}

fn Hub.configure(edit self, port: u8, number: u8) {
  stage = @configured_stage(port, number)
  @slots[port].stage = stage
}

fn Hub.port_at(self, address: u8) -> u8? {
  claim if result is some(port) { @address(port) == address }
  claim (result is none) == (address == 0 or not @is_in_use(address))

  for port, slot in @slots {
    if slot.address() is some(held) and held == address { return port }
  }

  none
}

// An endpoint, its device's port, and its position among that device's endpoints.
type FoundEndpoint { endpoint: read Endpoint, port: u8, at: Size }

fn Hub.find_endpoint(self, address: u8, number: u8) -> FoundEndpoint {
  port = @port_at(address) else fail Refusal.not_configured
  :configured(_, endpoints) = @slots[port].stage else fail Refusal.not_configured
  at = endpoints.find_where(endpoint => endpoint.number == number)
    else fail Refusal.no_such_endpoint
  FoundEndpoint { endpoint: endpoints[at], port, at }
}

fn Hub.read(self, address: u8, number: u8) -> Payload {
  @find_endpoint(address, number).endpoint.data.bytes
}

// Returns the device's port, and the endpoint's position among its endpoints.
fn Hub.find_writable(self, address: u8, number: u8) -> (u8, Size) {
  found = @find_endpoint(address, number)
  if not found.endpoint.writable { fail Refusal.not_writable }
  (found.port, found.at)
}

fn Hub.write(edit self, address: u8, number: u8, payload: Payload) {
  (port, at) = @find_writable(address, number)
  if edit @slots[port].stage is :configured(_, endpoints) { endpoints[at].data.bytes = payload }
}
