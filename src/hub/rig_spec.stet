// The terms that the claims about a rig use. Nothing here runs, and it's kept apart from the code
// that it checks, so that one slip can't change both.
part of rig

spec fn is_fault_for(request: Request, key: FaultKey) -> Bool {
  request.message is :fault(port, code, _) and key == (port, code)
}

// How many more messages have to be answered before the port's device leaves.
pub spec fn Rig.delay(self, port: u8) -> u8? { @unplugs.get(port)?.delay }

pub spec fn Rig.stalls_left(self, port: u8, code: u8) -> u8 {
  @faults.get((port, code))?.stalls_left else 0
}

// Whether a fault stalls this message.
pub spec fn Rig.is_faulted(self, message: Message) -> Bool {
  @hub.allows(message) and any port: u8 {
    @hub.is_for(message, port) and @stalls_left(port, message.code()) > 0
  }
}

// Whether README.md's table of messages lets this one be carried out.
pub spec fn Rig.allows(self, message: Message) -> Bool {
  @hub.allows(message)
    and not @is_faulted(message)
    and not (message is :unplug(port, _) and @delay(port) is not none)
}

spec fn without(requests: [Request], met: Request) -> [Request] {
  requests.filter(request => request != met)
}

// Only claims use this, since they can't call `handle` themselves.
fn hub_after(take hub: Hub, message: Message) -> Hub {
  _ = hub.handle(message) catch _ { Reply.stall }
  hub
}

pub spec fn Rig.delay_after(self, port: u8, answered: Message) -> u8? {
  delay = try @delay(port)
  if answered.code() < 0x20 and delay > 0 { delay - 1 } else { delay }
}

// Whether the port's device has left, and its trouble with it.
pub spec fn Rig.is_cleared(self, port: u8) -> Bool {
  @hub.state(port) is :empty
    and @hub.has_changed[port]
    and @delay(port) is none
    and every code: u8 { @stalls_left(port, code) == 0 }
}

spec fn Rig.is_same_port(self, before: Rig, port: u8) -> Bool {
  @hub.is_same_port(before.hub, port)
    and @delay(port) == before.delay(port)
    and every code: u8 { @stalls_left(port, code) == before.stalls_left(port, code) }
}
