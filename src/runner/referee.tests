fn new_referee() -> Referee {
  Referee(
    descriptors.parse(
      `{"ports": 1, "devices": [{"port": 1, "descriptor": "d1", "configurations": []}]}`
    )
  )
}

fn breach_in(sent: [Message]) -> Text {
  var referee = new_referee()
  for message in sent { _ = referee.answer(message) }
  referee.finish()
  referee.first_breach?.describe() else "none"
}

test breach_in {
  [] => "none"
  [:reset(1), :end_reset(1), :set_address(1, 5)] => "none"
  [:count_ports, :set_address(1, 5), :read(5, 1), :reset(1)] =>
    "message 2 (set_address port=1 address=5) was stalled: the port hasn't been reset"
}

test "expect_stall excuses the next message alone, and that one has to stall" {
  expect breach_in([:expect_stall, :read(5, 1)]) == "none"
  expect breach_in([:expect_stall, :read(5, 1), :read(5, 2)])
    == "message 3 (read address=5 endpoint=2) was stalled: the address isn't configured"
  expect breach_in([:expect_stall, :reset(1)])
    == "message 2 (reset port=1) was accepted, but a stall was expected"
  expect breach_in([:reset(1), :expect_stall]) == "message 2 (expect_stall) has no message after it"
}

test "a stall is the reply whether or not it was expected" {
  var referee = new_referee()
  if each(true, false) { _ = referee.answer(:expect_stall) }
  expect referee.answer(:read(5, 1)) == Answer { reply: :stall, refusal: :not_configured }
}

test "a malformed message is a breach even if a stall was expected" {
  var referee = new_referee()
  _ = referee.answer(:expect_stall)
  referee.reject("hello", :unknown_code)
  referee.finish()
  expect referee.first_breach?.describe() == "message 2 (starting 68656c) has an unknown code"
}

test "a fault's stall is excused with or without expect_stall, which it uses up" {
  expect breach_in([:fault(1, 0x03, 2), :reset(1), :expect_stall, :reset(1), :reset(1)]) == "none"
}

test "a stalled reset isn't a reset, and a driver that goes on as if it were fails" {
  expect breach_in([:fault(1, 0x03, 1), :reset(1), :end_reset(1)])
    == "message 3 (end_reset port=1) was stalled: the port isn't in reset"
}
