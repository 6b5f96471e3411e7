// A slow, plain model of a test's hub and its verdict, written from README.md. It keeps every
// message, and looks back through them for an excuse.
import wire/messages { Message }
import wire/replies { PortState, Reply }

// Whether each of the first two devices begins configured.
pub type Readiness = [Bool; 2]

// The model knows only this file, whose third device begins unplugged.
pub fn model_file(is_ready: Readiness) -> Text {
  configurations =
    `"configurations": [{"descriptor": "c0", "endpoints": [{"number": 1, "writable": true}]}]}`
  var devices: List<Text> = [
    `"port": 1, "descriptor": "01"`,
    `"port": 2, "descriptor": "02"`,
    `"descriptor": "03"`,
  ]
  for at in 0..2 {
    if is_ready[at] { devices[at].add(`, "configured": 1`) }
  }

  listed = devices.map(device => "\{{device}, {configurations}").join(",")
  `{"ports": 3, "devices": [` + listed + "]}"
}

type Device {
  number: u8,
  port: u8?,
  state: PortState = :attached,
  address: u8 = 0,
  data: u8? = none,
}

// An unplug or a fault. `left` is its delay or its count.
type Trouble { number: Int, port: u8, fault_code: u8?, left: u8, has_come: Bool = false }

type Event = accepted(Message) | left(port: u8, address: u8)

pub data Outcome { reply: Reply, is_excused: Bool, emptied_ports: List<u8> }

pub type Model {
  devices: List<Device>,
  changed_ports: List<u8>,
  troubles: List<Trouble> = [],
  events: List<Event> = [],
  sent: List<Message> = [],
  wrong_numbers: List<Int> = [],
}

pub fn Model.new(is_ready: Readiness) -> Model {
  ports: [u8?] = [1, 2, none]
  var devices = List.filled_by(3, at => Device { number: u8(at + 1), port: ports[at] })
  for at in 0..2 {
    if is_ready[at] {
      devices[at] = Device { ..devices[at], state: :configured, address: u8(at + 1) }
    }
  }

  Model { devices, changed_ports: [1, 2] }
}

pub fn Model.answer(edit self, code: u8, message: Message) -> Outcome {
  was_announced = @sent.last() == :expect_stall
  @sent.push(message)

  // The message is tried on a copy, which is thrown away if a fault stalls it.
  var tried = copy self
  var reply = tried.carry_out(message) else Reply.stall
  var is_excused = reply is :stall and @has_excuse(code, message)
  fault = @troubles.find_where(
    trouble => trouble.fault_code == code
      and trouble.left > 0
      and trouble.port == @port_for(message)
  )
  if reply is not :stall and fault is some(at) {
    @troubles[at].left -= 1
    @troubles[at].has_come = true
    reply = :stall
    is_excused = true
  } else if reply is not :stall {
    self = tried
    @events.push(:accepted(message))
  }

  if (reply is :stall) != was_announced and not is_excused { @wrong_numbers.push(@sent.size) }
  Outcome { reply, is_excused, emptied_ports: @pass_time(code) }
}

// The number of the message that fails the test, if it ends now.
pub fn Model.verdict(self) -> Int? {
  @wrong_numbers.first()
    else (if @sent.last() == :expect_stall { some(@sent.size) } else { none })
    else @troubles.first_where(trouble => not trouble.has_come)?.number
}

fn Model.port_for(self, message: Message) -> u8? {
  match message {
    :reset(port) | :end_reset(port) | :set_address(port, _) => port
    :get_descriptor(port, _) | :configure(port, _) => port
    :read(address, _) | :write(address, _, _) =>
      (try @devices.first_where(device => device.address == address)).port
    else => none
  }
}

// Returns none for a stall.
fn Model.carry_out(edit self, message: Message) -> Reply? {
  match message {
    :count_ports => :ports(3)
    :expect_stall => :ack
    :get_changes => {
      ports: [u8] = [1, 2, 3]
      changed = replace(edit @changed_ports, [])
      :data(ports.filter(port => changed.has(port)))
    }
    :get_status(port) => {
      device = @devices.first_where(device => device.port == port) else return :status(:empty, 0)
      :status(device.state, device.address)
    }
    :plug(port, number) => {
      if @devices.any(device => device.port == port) { return none }
      edit device = try @devices.first_where(each => each.number == number and each.port is none)
      device.port = port
      @changed_ports.push(port)
      :ack
    }
    :unplug(port, delay) => {
      if not @devices.any(device => device.port == port) { return none }
      if @troubles.any(trouble => trouble.is_waiting_unplug(port)) { return none }
      @troubles.push(Trouble { number: @sent.size, port, fault_code: none, left: delay })
      :ack
    }
    :fault(port, code, count) => {
      if not @devices.any(device => device.port == port) { return none }
      if code is not 3 | 4 | 5 | 6 | 7 | 16 | 17 { return none }
      for edit trouble in @troubles {
        if trouble.port == port and trouble.fault_code == code { trouble.left = 0 }
      }

      if count > 0 {
        @troubles.push(Trouble { number: @sent.size, port, fault_code: code, left: count })
      }

      :ack
    }
    else => {
      port = try @port_for(message)
      in_use = @devices.map(device => device.address)
      edit device = try @devices.first_where(each => each.port == port)
      device.carry_out(message, in_use)
    }
  }
}

fn Device.carry_out(edit self, message: Message, in_use: [u8]) -> Reply? {
  match (message, @state) {
    (:reset(_), _) => self = Device { number: @number, port: @port, state: :reset }
    (:end_reset(_), :reset) => @state = :default
    (:set_address(_, address), :default)
      if 1 <= address <= 127 and not in_use.has(address) => self = Device {
        ..self,
        state: :addressed,
        address,
      }
    (:get_descriptor(_, 0), :default | :addressed | :configured) => return :data([@number])
    (:configure(_, 1), :addressed | :configured) => self = Device {
      ..self,
      state: :configured,
      data: none,
    }
    (:read(_, 1), :configured) => return :data(if @data is some(byte) { [byte] } else { [] })
    (:write(_, 1, payload), :configured) => @data = payload[0]
    else => return none
  }

  :ack
}

fn Trouble.is_waiting_unplug(self, port: u8) -> Bool {
  @port == port and @fault_code is none and not @has_come
}

fn Model.pass_time(edit self, code: u8) -> List<u8> {
  var emptied = List<u8>()
  for port in [u8(1), 2, 3] {
    at = @troubles.find_where(trouble => trouble.is_waiting_unplug(port)) else continue
    if code < 32 { @troubles[at].left -= 1 }
    if @troubles[at].left > 0 { continue }
    @troubles[at].has_come = true
    for edit trouble in @troubles {
      if trouble.port == port { trouble.left = 0 }
    }

    edit device = @devices.first_where(each => each.port == port) else panic("it was plugged in")
    @events.push(:left(port, device.address))
    device = Device { number: device.number, port: none }
    @changed_ports.push(port)
    emptied.push(port)
  }

  emptied
}

fn Model.has_excuse(self, code: u8, message: Message) -> Bool {
  for at, event in @events {
    :left(port, address) = event else continue
    since = @events[at + 1..]
    news: [Message] = [:get_changes, :get_status(port), :reset(port)]
    if news.any(each => since.has(:accepted(each))) { continue }
    if 3 <= code <= 7 and @port_for(message) == port { return true }

    is_given_out = since.any(each => each is :accepted(:set_address(_, given)) and given == address)
    if message is :read(named, _) | :write(named, _, _) {
      if named == address and address != 0 and not is_given_out { return true }
    }
  }

  false
}
