// A hub, and the trouble that a test has set up for it.
pub module

import wire/messages { Message }
import wire/replies { Reply }
import ./descriptors { Layout }
import ./emulator { Departure, Hub, Refusal }

// An `unplug` or a `fault` that was accepted, and its number in the transcript.
pub data Request { number: Int, message: Message }

type Unplug { request: Request, delay: u8 }
type Fault { request: Request, stalls_left: u8 }

// A port, and the code of the messages to stall.
type FaultKey = (u8, u8)

pub type Rig {
  pub readonly hub: Hub,
  // The unplugs that are waiting, by port.
  unplugs: Map<u8, Unplug> = Map(),
  faults: Map<FaultKey, Fault> = Map(),
  // The earliest fault with each key that hasn't made a stall. It stays here if it's replaced or
  // its device leaves. Later ones needn't be kept, so a flood of faults can't fill the memory.
  unused_faults: Map<FaultKey, Request> = Map(),
}
  claim every port, _ in @unplugs { @hub.state(port) is not :empty }

pub fn Rig.new(layout: Layout) -> Rig { Rig { hub: Hub(layout) } }

// How many more messages have to be answered before the port's device leaves.
pub spec fn Rig.delay(self, port: u8) -> u8? { @unplugs.get(port)?.delay }

// Whether README.md's table of messages lets this one be carried out.
pub spec fn Rig.allows(self, message: Message) -> Bool {
  @hub.allows(message) and not (message is :unplug(port, _) and @delay(port) is not none)
}

// A failure means that the message is stalled. Either way, call `remove_due` next.
pub fn Rig.handle(edit self, number: Int, message: Message) -> Reply fails Refusal {
  if @fault_for(message) is some(key) {
    // The driver's own mistakes come first, and don't use up the fault.
    @hub.check(message)
    edit fault = @faults[key]
    fault.stalls_left -= 1
    if @unused_faults.get(key) == fault.request { @unused_faults.swap_remove(key) }
    fail Refusal.injected
  }

  reply = @hub.handle(message)
  if message is :unplug(port, delay) {
    if @unplugs.has(port) { fail Refusal.already_leaving }
    @unplugs[port] = Unplug { request: Request { number, message }, delay }
  } else if message is :fault(port, code, count) {
    key = (port, code)
    request = Request { number, message }
    @faults[key] = Fault { request, stalls_left: count }
    if count > 0 and not @unused_faults.has(key) { @unused_faults[key] = request }
  }

  reply
}

// The fault that would stall this message, if there is one.
fn Rig.fault_for(self, message: Message) -> FaultKey? {
  if @faults.is_empty() { return none }
  key = (try @hub.port_of(try message.target()), message.code())
  if (try @faults.get(key)).stalls_left > 0 { key } else { none }
}

// Unplugs the devices whose delay is over now that this message has been answered, lowest port
// first.
pub fn Rig.remove_due(edit self, answered: Message) -> List<Departure> {
  var due = List<u8>()
  for port, edit unplug in @unplugs {
    if answered.code() < 0x20 and unplug.delay > 0 { unplug.delay -= 1 }
    if unplug.delay == 0 { due.push(port) }
  }

  due.sort()
  var departures = List<Departure>()
  for port in due {
    @unplugs.swap_remove(port)
    @faults.retain((key, _) => key.0 != port)
    departures.push(@hub.remove(port))
  }

  departures
}

// The earliest unplug that's still waiting, or fault that has never made a stall.
pub fn Rig.first_unmet(self) -> Request? {
  unmet = @unplugs.map((_, unplug) => unplug.request) + @unused_faults.values()
  unmet.min_by(request => request.number)
}
