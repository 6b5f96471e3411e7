// The stalls that a driver can't be blamed for, since it couldn't know that a device had left.
import hub/emulator { Departure }
import wire/messages { Message, Target }

// `port` is the one that the device left.
type Excuse { target: Target, port: u8 }

fn Excuse.is_ended_by(self, accepted: Message) -> Bool {
  match accepted {
    :get_changes => true
    :get_status(port) | :reset(port) => port == @port
    :set_address(_, address) => @target == :address(address)
    else => false
  }
}

pub type Excuses { open: Set<Excuse> }

pub fn Excuses.new() -> Excuses { Excuses { open: Set() } }

pub fn Excuses.covers(self, stalled: Message) -> Bool {
  target = stalled.target() else return false
  @open.any(excuse => excuse.target == target)
}

pub fn Excuses.note_departure(edit self, departure: Departure) {
  Departure { port, address } = departure
  @open.add(Excuse { target: :port(port), port })
  if address is some(held) { @open.add(Excuse { target: :address(held), port }) }
}

pub fn Excuses.note_accepted(edit self, message: Message) {
  @open.retain(excuse => not excuse.is_ended_by(message))
}
