import hub/samples { addressed, configured, one_port, three_ports }
import ./model { Model, Outcome, Readiness, model_file }

fn new_referee() -> Referee { Referee(descriptors.parse(one_port)) }

fn breach_in(sent: [Message]) -> Text {
  var referee = new_referee()
  for message in sent { _ = referee.answer(message) }
  referee.finish()
  referee.first_breach?.describe() else "none"
}

test breach_in {
  [] => "none"
  [:reset(1), :end_reset(1), :set_address(1, 5)] => "none"
  [:count_ports, :set_address(1, 5), :read(5, 1), :reset(1)] =>
    "message 2 (set_address port=1 address=5) was stalled: the port hasn't been reset"
}

test "expect_stall excuses the next message alone, and that one has to stall" {
  expect breach_in([:expect_stall, :read(5, 1)]) == "none"
  expect breach_in([:expect_stall, :read(5, 1), :read(5, 2)])
    == "message 3 (read address=5 endpoint=2) was stalled: the address isn't configured"
  expect breach_in([:expect_stall, :reset(1)])
    == "message 2 (reset port=1) was accepted, but a stall was expected"
  expect breach_in([:reset(1), :expect_stall]) == "message 2 (expect_stall) has no message after it"
}

test "a stall is the reply whether or not it was expected" {
  var referee = new_referee()
  if each(true, false) { _ = referee.answer(:expect_stall) }
  expect referee.answer(:read(5, 1)) == Answer { reply: :stall, refusal: :not_configured }
}

test "a malformed message is a breach even if a stall was expected" {
  var referee = new_referee()
  _ = referee.answer(:expect_stall)
  referee.reject("hello", :unknown_code)
  referee.finish()
  expect referee.first_breach?.describe() == "message 2 (starting 68656c) has an unknown code"
}

test "a fault's stall is excused with or without expect_stall, which it uses up" {
  expect breach_in([:fault(1, 0x03, 2), :reset(1), :expect_stall, :reset(1), :reset(1)]) == "none"
}

test "a stalled reset isn't a reset, and a driver that goes on as if it were fails" {
  expect breach_in([:fault(1, 0x03, 1), :reset(1), :end_reset(1)])
    == "message 3 (end_reset port=1) was stalled: the port isn't in reset"
}

// Whether the stall of the last message is excused, when the device on port 1 had the address 9.
fn is_excused(sent: [Message]) -> Bool {
  var referee = Referee(descriptors.parse(three_ports))
  for message in addressed(1, 9) + sent[..sent.size - 1] { _ = referee.answer(message) }
  answer = referee.answer(sent[sent.size - 1])
  expect answer.reply == :stall
  answer.is_excused
}

test "after a device leaves, the stalls for its port and its address are excused" {
  message: Message = each(
    :reset(1),
    :end_reset(1),
    :set_address(1, 5),
    :get_descriptor(1, 0),
    :configure(1, 1),
    :read(9, 1),
    :write(9, 2, []),
  )

  expect is_excused([:unplug(1, 0), message, message])
}

test "a device that leaves excuses no stall for another port or address, or of another code" {
  message: Message = each(
    :end_reset(2),
    :reset(3),
    :reset(9),
    :get_status(9),
    :read(1, 1),
    :read(0, 1),
    :unplug(1, 0),
    :plug(1, 2),
    :fault(1, 0x03, 1),
  )

  expect not is_excused([:unplug(1, 0), message])
}

test "a device that's still there, or has no address as it leaves, gives no excuse for one" {
  expect not is_excused([:unplug(1, 1), :read(9, 1)])
  expect not is_excused([:reset(1), :unplug(1, 0), :read(each(0, 9), 1)])
}

// Whether port 1 and the address 9 are still excused, if this happens after their device leaves.
fn excuses_after(sent: [Message]) -> (Bool, Bool) {
  before = [Message.unplug(1, 0)] + sent
  (is_excused(before + [:configure(1, 0)]), is_excused(before + [:read(9, 0)]))
}

test excuses_after {
  [:count_ports, :get_status(2), :reset(2)]      => (true, true)
  [:reset(1)]                                    => (true, true)
  [:plug(1, 3)]                                  => (true, true)
  [:plug(1, 3), :unplug(1, 0)]                   => (true, true)
  [:plug(1, 3), :fault(1, 0x03, 1), :reset(1)]   => (true, true)
  [:plug(3, 1), :get_status(3), :reset(3)]       => (true, true)
  [:set_address(2, 9)]                           => (true, true)
  [:reset(2), :end_reset(2), :fault(2, 0x05, 1), :set_address(2, 9)] => (true, true)
  [:reset(2), :end_reset(2), :set_address(2, 1)] => (true, true)
  [:get_changes]                                 => (false, false)
  [:get_status(1)]                               => (false, false)
  [:plug(1, 3), :reset(1)]                       => (false, false)
  [:reset(2), :end_reset(2), :set_address(2, 9)] => (true, false)
  [:reset(2), :end_reset(2), :set_address(2, 9), :reset(2)] => (true, false)
}

test "an address's excuse goes with the port that had it last" {
  both_left = [Message.unplug(1, 0)] + addressed(2, 9) + [:unplug(2, 0)]
  expect is_excused(both_left + [:get_status(1), :read(9, 1)])
  expect not is_excused(both_left + [:get_status(2), :read(9, 1)])
}

test "the message that ends a delay comes too early to tell the driver" {
  last: Message = each(:get_changes, :get_status(1), :reset(1))
  expect is_excused([:unplug(1, 1), last, :end_reset(1)])
}

test "a stall for a device that left is excused with or without expect_stall" {
  expect breach_in([:unplug(1, 0), :reset(1), :expect_stall, :reset(1), :get_changes]) == "none"
  expect breach_in([:unplug(1, 0), :plug(1, 1), :expect_stall, :reset(1)])
    == "message 4 (reset port=1) was accepted, but a stall was expected"
}

test "trouble that never came fails a test, unless it has another breach" {
  expect breach_in([:count_ports, :unplug(1, 2), :fault(1, 0x10, 1), :reset(1)])
    == "message 2 (unplug port=1 delay=2) never took effect"
  expect breach_in([:fault(1, 0x10, 1), :unplug(1, 0)])
    == "message 1 (fault port=1 code=10 count=1) never took effect"
  expect breach_in([:fault(1, 0x04, 1), :end_reset(1)])
    == "message 2 (end_reset port=1) was stalled: the port isn't in reset"
  expect breach_in([:unplug(1, 1), :expect_stall])
    == "message 2 (expect_stall) has no message after it"
}

// With so few values, generated steps often meet on one port, device or address.
type Number = u8 where 1 <= it <= 3
type Small = u8 where it <= 2

table Call       | code: u8 {
  count_ports    | 0x01
  get_status     | 0x02
  reset          | 0x03
  end_reset      | 0x04
  set_address    | 0x05
  get_descriptor | 0x06
  configure      | 0x07
  get_changes    | 0x08
  read           | 0x10
  write          | 0x11
  expect_stall   | 0x20
}

fn Call.coded(self, port: u8, address: u8) -> (u8, Message) {
  message: Message = match self {
    :count_ports => :count_ports
    :get_status => :get_status(port)
    :reset => :reset(port)
    :end_reset => :end_reset(port)
    :set_address => :set_address(port, address)
    :get_descriptor => :get_descriptor(port, 0)
    :configure => :configure(port, 1)
    :get_changes => :get_changes
    :read => :read(address, 1)
    :write => :write(address, 1, [port])
    :expect_stall => :expect_stall
  }

  (@code, message)
}

type Step =
  | call(Call, port: Number, address: Small)
  | enumerate(port: Number, address: Small)
  | use_address(address: Small)
  | unplug(port: Number, delay: Small)
  | plug(port: Number, device: Number)
  | fault(port: Number, Call, count: Small)

fn Step.coded(self) -> List<(u8, Message)> {
  enumeration: [Call] = [:reset, :end_reset, :set_address, :get_descriptor, :configure]
  requests: [Call] = [:read, :write, :read]
  match self {
    :call(call, port, address) => [call.coded(port, address)]
    :enumerate(port, address) => enumeration.map(call => call.coded(port, address))
    :use_address(address) => requests.map(call => call.coded(1, address))
    :unplug(port, delay) => [(0x21, :unplug(port, delay))]
    :plug(port, device) => [(0x22, :plug(port, device))]
    :fault(port, call, count) => [(0x23, :fault(port, call.code, count))]
  }
}

// A careful test announces each stall that has no excuse, so that its verdict turns on its trouble.
test "replies, excuses and verdicts agree with a plain model" (
  steps: List<Step>,
  is_careful: Bool,
) {
  is_ready: Readiness = [each(false, true), each(false, true)]
  var referee = Referee(descriptors.parse(model_file(is_ready))), plain = Model(is_ready)
  for (code, message) in steps.flat_map(step => step.coded()) {
    if is_careful {
      if message is :expect_stall { continue }
      var trial = copy plain
      if trial.answer(code, message) is Outcome { reply: :stall, is_excused: false, .. } {
        _ = plain.answer(0x20, :expect_stall)
        _ = referee.answer(:expect_stall)
      }
    }

    Answer { reply, is_excused, departures, .. } = referee.answer(message)
    emptied_ports = departures.map(departure => departure.port)
    expect Outcome { reply, is_excused, emptied_ports } == plain.answer(code, message)

    var ended = copy referee
    ended.finish()
    expect ended.first_breach?.number == plain.verdict()
  }
}

test "a device that begins configured answers as if the test had enumerated it" (
  steps: List<Step>,
  is_ready: Readiness,
) {
  var ready = Referee(descriptors.parse(model_file(is_ready)))
  var enumerated = Referee(descriptors.parse(model_file([false, false])))
  for port in [u8(1), 2] {
    if not is_ready[port - 1] { continue }
    for message in configured(port, port) { expect enumerated.answer(message).reply == :ack }
  }

  // An answer also has the reason for a stall, its excuse and the devices that left.
  for (_, message) in steps.flat_map(step => step.coded()) {
    expect ready.answer(message) == enumerated.answer(message)
  }
}
