// A hub, and the trouble that a test has set up for it. The spec functions in its claims are in
// rig_spec.stet.
pub module

part rig_spec

import wire/messages { Message }
import wire/replies { Reply }
import ./descriptors { Layout }
import ./emulator { Departure, Hub, Refusal }

// An `unplug` or a `fault` that was accepted, and its number in the transcript.
pub data Request { number: Int, message: Message }

type Unplug { request: Request, delay: u8 }
type Fault { request: Request, stalls_left: u8 }

// A port, and the code of the messages to stall.
type FaultKey = (u8, u8)

pub type Rig {
  pub readonly hub: Hub,
  // The unplugs that are waiting, by port.
  unplugs: Map<u8, Unplug> = Map(),
  faults: Map<FaultKey, Fault> = Map(),
  // The earliest fault with each key that hasn't made a stall. It stays here if it's replaced or
  // its device leaves. Later ones needn't be kept, so a flood of faults can't fill the memory.
  unused_faults: Map<FaultKey, Request> = Map(),
  // Every unplug and fault that has been accepted and has yet to take effect.
  pub readonly unmet: ProofOnly<List<Request>> = proof_only([]),
}
  claim every port, _ in @unplugs { @hub.state(port) is not :empty }
  claim every port, unplug in @unplugs {
    @unmet.has(unplug.request) and unplug.request.message is :unplug(named, _) and named == port
  }
  claim every key, fault in @faults { is_fault_for(fault.request, key) }
  claim every key, request in @unused_faults { @unmet.has(request) and is_fault_for(request, key) }

  // What's unmet is kept, unless it comes after a fault that can no longer take effect.
  claim every request in @unmet {
    match request.message {
      :unplug(port, _) => @unplugs.get(port)?.request == request
      :fault(port, code, 1..=255) => @unused_faults.get((port, code)) is some(kept)
        and (kept == request
          or (kept.number < request.number and @faults.get((port, code))?.request != kept))
      else => false
    }
  }

  claim every method {
    @hub.port_count == old @hub.port_count and @hub.devices == old @hub.devices
  }

pub fn Rig.new(layout: Layout) -> Rig {
  claim identical(result.hub, Hub(layout)) and result.unmet == []
  claim every port: u8 {
    result.delay(port) is none and every code: u8 { result.stalls_left(port, code) == 0 }
  }

  Rig { hub: Hub(layout) }
}

// A failure means that the message is stalled. Either way, call `remove_due` next.
pub fn Rig.handle(edit self, number: Int, message: Message) -> Reply fails Refusal {
  proved require every request in @unmet { request.number < number }

  claim succeeds == old @allows(message)
  claim (fails Refusal.injected) == old @is_faulted(message)
  claim if succeeds {
    (old @hub).replies_with(message, result) and identical(@hub, hub_after(old @hub, message))
  }

  // No stall, not even a fault's, changes a device's state, address or data.
  claim if fails { identical(@hub, old @hub) }

  // Only a `fault` gives a device stalls to make, and each one that's made is counted.
  claim every port: u8 {
    every code: u8 {
      before = old @stalls_left(port, code)
      @stalls_left(port, code) == match message {
        :fault(named, chosen, count) if succeeds and named == port and chosen == code => Int(count)
        _ if fails Refusal.injected and @hub.is_for(message, port) and message.code() == code =>
          before - 1
        else => Int(before)
      }
    }
  }

  claim every port: u8 {
    @delay(port) == match message {
      :unplug(named, delay) if succeeds and named == port => some(delay)
      else => old @delay(port)
    }
  }

  // A request is unmet from when it's accepted. A fault is met only by a stall that it makes.
  claim if succeeds and message is :unplug(_, _) | :fault(_, _, 1..=255) {
    @unmet == old @unmet + [Request { number, message }]
  } else if fails Refusal.injected {
    every key, fault in old @faults {
      if @hub.is_for(message, key.0) and message.code() == key.1 {
        @unmet == without(old @unmet, fault.request)
      }
    }
  } else {
    @unmet == old @unmet
  }

  claim never panics

  if @fault_for(message) is some(key) {
    // The driver's own mistakes come first, and don't use up the fault.
    @hub.check(message)
    @spend_stall(key)
    fail Refusal.injected
  }

  reply = @hub.handle(message)
  if message is :unplug(port, delay) {
    @add_unplug(Request { number, message }, port, delay)
  } else if message is :fault(port, code, count) {
    @set_fault(Request { number, message }, (port, code), count)
  }

  reply
}

// Counts a stall against the fault that makes it, which has now taken effect.
fn Rig.spend_stall(edit self, key: FaultKey) {
  proved require @faults.get(key) is some(fault) and fault.stalls_left > 0

  edit fault = @faults[key]
  fault.stalls_left -= 1
  if @unused_faults.get(key) == fault.request { @unused_faults.swap_remove(key) }
  @unmet = proof_only(without(@unmet, fault.request))
}

fn Rig.add_unplug(edit self, request: Request, port: u8, delay: u8) {
  proved require request.message == :unplug(port, delay) and @hub.state(port) is not :empty

  if @unplugs.has(port) { fail Refusal.already_leaving }
  @unmet = proof_only(@unmet + [request])
  @unplugs[port] = Unplug { request, delay }
}

// This replaces any fault with the same key. A count of 0 only clears it, and so is never unmet.
fn Rig.set_fault(edit self, request: Request, key: FaultKey, count: u8) {
  proved require request.message == :fault(key.0, key.1, count)
  proved require every earlier in @unmet { earlier.number < request.number }

  @faults[key] = Fault { request, stalls_left: count }
  if count > 0 {
    @unmet = proof_only(@unmet + [request])
    if not @unused_faults.has(key) { @unused_faults[key] = request }
  }
}

// The fault that would stall this message, if there is one.
fn Rig.fault_for(self, message: Message) -> FaultKey? {
  if @faults.is_empty() { return none }
  key = (try @hub.port_of(try message.target()), message.code())
  if (try @faults.get(key)).stalls_left > 0 { key } else { none }
}

// Unplugs the devices whose delay is over now that this message has been answered, lowest port
// first.
pub fn Rig.remove_due(edit self, answered: Message) -> List<Departure> {
  claim every port: u8 {
    if old @delay_after(port, answered) == 0 {
      result.has(old @hub.departure(port)) and @is_cleared(port)
    } else {
      @hub.is_same_port(old @hub, port)
        and @delay(port) == old @delay_after(port, answered)
        and every code: u8 { @stalls_left(port, code) == old @stalls_left(port, code) }
    }
  }

  claim every departure in result {
    old @delay_after(departure.port, answered) == 0
      and departure == (old @hub).departure(departure.port)
  }

  // An unplug is met when its device leaves, and nothing else is.
  claim every request: Request {
    @unmet.has(request)
      == (old @unmet.has(request)
        and not (request.message is :unplug(port, _) and old @delay_after(port, answered) == 0))
  }

  claim never panics

  due = @count_down(answered)
  spec counted = self
  var departures = List<Departure>()
  for at, port in due {
    invariant departures == due[..at].map(each => counted.hub.departure(each))
    invariant every each: u8 {
      if due[..at].has(each) { @is_cleared(each) } else { @is_same_port(counted, each) }
    }

    invariant every request: Request {
      @unmet.has(request)
        == (counted.unmet.has(request)
          and not (request.message is :unplug(named, _) and due[..at].has(named)))
    }

    departures.push(@remove(port))
  }

  departures
}

// From this code up, a message is one by which a test sets up the bench, and not one that a driver
// sends. Those don't count toward a delay.
const first_setup_code = 0x20

// Returns the ports whose delay is over.
fn Rig.count_down(edit self, answered: Message) -> List<u8> {
  claim identical(self, Rig { ..old self, unplugs: @unplugs })
  claim every port: u8 {
    @delay(port) == old @delay_after(port, answered) and result.has(port) == (@delay(port) == 0)
  }

  claim every at, port in result {
    every earlier in 0..at { result[earlier] < port }
  }

  if answered.code() < first_setup_code {
    for _, edit unplug in @unplugs {
      if unplug.delay > 0 { unplug.delay -= 1 }
    }
  }

  var due = List<u8>()
  for port, unplug in @unplugs {
    invariant due.all_distinct(each => each) and every each in due { not _rest.has(each) }

    if unplug.delay == 0 { due.push(port) }
  }

  spec unsorted = due
  due.sort()
  proof permutation_distinct(unsorted, due, each => each)
  due
}

fn Rig.remove(edit self, port: u8) -> Departure {
  require @unplugs.has(port)

  claim result == old @hub.departure(port) and @is_cleared(port)
  claim every other: u8 { other == port or @is_same_port(old self, other) }
  claim every request: Request {
    @unmet.has(request)
      == (old @unmet.has(request) and not (request.message is :unplug(named, _) and named == port))
  }

  @unmet = proof_only(without(@unmet, @unplugs[port].request))
  @unplugs.swap_remove(port)
  @faults.retain((key, _) => key.0 != port)
  @hub.remove(port)
}

// The earliest unplug that's still waiting, or fault that has never made a stall.
pub fn Rig.first_unmet(self) -> Request? {
  claim match result {
    none => @unmet == []
    some(first) => @unmet.has(first) and every request in @unmet { first.number <= request.number }
  }

  kept = @unplugs.map((_, unplug) => unplug.request) + @unused_faults.values()
  kept.min_by(request => request.number)
}
