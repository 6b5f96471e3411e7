// The stalls that a driver can't be blamed for, since it couldn't know that a device had left.
import hub/emulator { Departure }
import wire/messages { Message, Target }

// `port` is the one that the device left.
type Excuse { target: Target, port: u8 }

fn Excuse.is_ended_by(self, accepted: Message) -> Bool {
  match accepted {
    :get_changes => true
    :get_status(port) | :reset(port) => port == @port
    :set_address(_, address) => @target == :address(address)
    else => false
  }
}

pub type Event = accepted(Message) | left(Departure)

// Whether the event lets the driver know that this port's device has left.
spec fn tells_of(event: Event, port: u8) -> Bool {
  event == :accepted(:get_changes)
    or event == :accepted(:get_status(port))
    or event == :accepted(:reset(port))
}

spec fn gives_out(event: Event, target: Target) -> Bool {
  event is :accepted(:set_address(_, address)) and target == :address(address)
}

// Whether the target was a device's as it left this port, and nothing since has ended its excuse.
pub spec fn is_unnoticed(events: [Event], target: Target, port: u8) -> Bool {
  claim if result {
    any event in events { event is :left(_) }
  }

  last = events.last() else return false
  if last is :left(departure) and departure.port == port {
    if target == :port(port) or (target is :address(address) and departure.address == address) {
      return true
    }
  }

  not tells_of(last, port)
    and not gives_out(last, target)
    and is_unnoticed(events[..events.size - 1], target, port)
}

pub spec fn has_excuse(events: [Event], message: Message) -> Bool {
  message.target() is some(target) and any port: u8 { is_unnoticed(events, target, port) }
}

pub type Excuses { open: Set<Excuse>, pub readonly events: ProofOnly<List<Event>> = proof_only([]) }
  claim every excuse: Excuse {
    @open.has(excuse) == is_unnoticed(@events, excuse.target, excuse.port)
  }

pub fn Excuses.new() -> Excuses {
  claim result.events == []

  Excuses { open: Set() }
}

pub fn Excuses.covers(self, stalled: Message) -> Bool {
  claim result == has_excuse(@events, stalled)

  target = stalled.target() else return false
  @open.any(excuse => excuse.target == target)
}

pub fn Excuses.note_departure(edit self, departure: Departure) {
  claim @events == old @events + [Event.left(departure)]

  @events = proof_only(@events + [Event.left(departure)])
  Departure { port, address } = departure
  @open.add(Excuse { target: :port(port), port })
  if address is some(held) { @open.add(Excuse { target: :address(held), port }) }
}

pub fn Excuses.note_accepted(edit self, message: Message) {
  claim @events == old @events + [Event.accepted(message)]

  @events = proof_only(@events + [Event.accepted(message)])
  @open.retain(excuse => not excuse.is_ended_by(message))
}
