// Passes one test's messages to its hub, and remembers the first that broke a rule.
pub module

import codec
import hub/descriptors { Layout }
import hub/emulator { Departure, Hub, Refusal }
import hub/rig { Request, Rig }
import wire/messages { DecodeError, Message }
import wire/replies { Reply }
import ./excuses { Event, Excuses, has_excuse }

// Messages are numbered from 1, as in the transcript.
pub data Breach { number: Int, offense: Offense }

pub type Offense =
  | stalled(Message, Refusal)
  | not_stalled(Message)
  | stall_never_came
  | never_took_effect(Message)
  | malformed(header: List<u8>, DecodeError)

pub fn Breach.describe(self) -> Text {
  match @offense {
    :stalled(message, refusal) =>
      "message {@number} ({message.describe()}) was stalled: {refusal.description}"
    :not_stalled(message) =>
      "message {@number} ({message.describe()}) was accepted, but a stall was expected"
    :stall_never_came => "message {@number} (expect_stall) has no message after it"
    :never_took_effect(message) => "message {@number} ({message.describe()}) never took effect"
    :malformed(header, error) =>
      "message {@number} (starting {codec.hex(header)}) {error.description}"
  }
}

pub data Answer {
  reply: Reply,
  refusal: Refusal?,
  is_excused: Bool = false,
  departures: List<Departure> = [],
}

// Whether the message at this position comes just after an `expect_stall`.
spec fn is_announced(heard: [Message], at: Int) -> Bool { heard.get(at - 1) == :expect_stall }

// Whether each of the first `count` messages was stalled just if that was announced, apart from the
// stalls that were excused.
spec fn stalls_as_announced(
  heard: [Message],
  replies: [Reply],
  excused: [Bool],
  count: Int,
) -> Bool {
  every at in 0..count {
    excused.get(at) == true or (replies.get(at) == :stall) == is_announced(heard, at)
  }
}

// Whether a reset of the port is among the first `count` messages and was accepted, and no device
// was plugged in there after it.
spec fn was_reset(heard: [Message], replies: [Reply], port: u8, count: Int) -> Bool {
  any at in 0..count {
    heard.get(at) == :reset(port) and replies.get(at) != :stall and every later in at + 1..count {
      replies.get(later) == :stall
        or not (heard.get(later) is some(:plug(named, _)) and named == port)
    }
  }
}

spec fn was_plugged(heard: [Message], replies: [Reply], port: u8) -> Bool {
  any at, message in heard {
    message is :plug(named, _) and named == port and replies.get(at) != :stall
  }
}

// Whether the port's device is one that begins configured, and is still configured at that address.
spec fn is_configured_by_file(hub: Hub, port: u8) -> Bool {
  hub.device(port)?.configured is not none
    and hub.state(port) is :configured
    and hub.address(port) == port
}

// Whether the breach tells the truth about its message, and no earlier one broke a rule.
spec fn is_first_breach(
  breach: Breach,
  heard: [Message],
  replies: [Reply],
  excused: [Bool],
) -> Bool {
  at = breach.number - 1
  stalls_as_announced(heard, replies, excused, at) and match breach.offense {
    :stalled(message, _) => heard.get(at) == message
      and replies.get(at) == :stall
      and not is_announced(heard, at)
      and excused.get(at) == false
    :not_stalled(message) =>
      heard.get(at) == message and replies.get(at) != :stall and is_announced(heard, at)
    :stall_never_came =>
      heard.get(at) == :expect_stall and stalls_as_announced(heard, replies, excused, at + 1)
    :never_took_effect(message) => heard.get(at) == message
      and message is :unplug(_, _) | :fault(_, _, 1..=255)
      and replies.get(at) != :stall
    :malformed(_, _) => 0 <= at <= heard.size
  }
}

pub type Referee {
  rig: Rig,
  excuses: Excuses = Excuses(),
  expects_stall: Bool = false,
  pub readonly message_count: Int = 0,
  pub readonly first_breach: Breach? = none,
  // Every message so far, the reply that it got, and whether that was an excused stall.
  pub readonly heard: ProofOnly<List<Message>> = proof_only([]),
  pub readonly replies: ProofOnly<List<Reply>> = proof_only([]),
  pub readonly excused: ProofOnly<List<Bool>> = proof_only([]),
}
  claim @replies.size == @heard.size and @expects_stall == is_announced(@heard, @heard.size)
  claim @excused.size == @heard.size
  claim every at, is_excused in @excused { not is_excused or @replies.get(at) == :stall }
  claim match @first_breach {
    none =>
      @message_count == @heard.size and stalls_as_announced(@heard, @replies, @excused, @heard.size)
    some(breach) => is_first_breach(breach, @heard, @replies, @excused)
  }

  // The rig knows each request by the number of its message.
  claim every request in @rig.unmet {
    request.number <= @message_count
      and (@first_breach is not none
        or (@heard.get(request.number - 1) == request.message
          and @replies.get(request.number - 1) != :stall))
  }

  // No address was ever accepted for a port that the test hadn't reset since its device came.
  claim every port: u8 {
    @rig.hub.state(port) is :empty | :attached
      or was_reset(@heard, @replies, port, @heard.size)
      or (is_configured_by_file(@rig.hub, port) and not was_plugged(@heard, @replies, port))
  }
  claim every at, message in @heard {
    if message is :set_address(port, _) and @replies.get(at) != :stall {
      was_reset(@heard, @replies, port, at)
    }
  }

  // The hub and the excuses only change when it hears a message.
  claim every method {
    @heard.size > old @heard.size
      or (identical(@rig, old @rig) and identical(@excuses, old @excuses))
  }

  // Nothing that a test does later replaces its first breach, or clears it.
  claim every method {
    old @first_breach is none or @first_breach == old @first_breach
  }

// Whether the messages so far were stalled just where that was announced, or else excused.
pub spec fn Referee.has_kept_rules(self) -> Bool {
  stalls_as_announced(@heard, @replies, @excused, @heard.size)
}

pub spec fn Referee.is_owed_stall(self) -> Bool { @heard.last() == :expect_stall }

pub spec fn Referee.is_owed_trouble(self) -> Bool { @rig.unmet != [] }

pub fn Referee.new(layout: Layout) -> Referee {
  claim identical(result.rig, Rig(layout)) and result.heard == [] and result.first_breach is none
  claim result.excuses.events == []

  Referee { rig: Rig(layout) }
}

// Only claims use this, since they can't call `handle` themselves.
fn rig_after(take rig: Rig, number: Int, message: Message) -> (Rig, List<Departure>) {
  proved require every request in rig.unmet { request.number < number }

  _ = rig.handle(number, message) catch _ { Reply.stall }
  departures = rig.remove_due(message)
  (rig, departures)
}

// What an answer adds to the events that excuses depend on.
spec fn events_of(message: Message, answer: Answer) -> [Event] {
  accepted: [Event] = if answer.reply is :stall { [] } else { [:accepted(message)] }
  accepted + answer.departures.map(departure => Event.left(departure))
}

pub fn Referee.answer(edit self, message: Message) -> Answer {
  claim @heard == old @heard + [message] and @replies == old @replies + [result.reply]

  // The message goes to the hub once, and the reply is the hub's.
  claim identical((@rig, result.departures), rig_after(old @rig, @message_count, message))
  claim if old @rig.allows(message) {
    (old @rig.hub).replies_with(message, result.reply)
  } else {
    result.reply is :stall
  }

  claim if message is :read(address, _) | :write(address, _, _) {
    old @rig.hub.is_configured(address) or result.reply is :stall
  }

  // A stall is excused just if a fault made it, or it's for a device that left unnoticed.
  claim @excused == old @excused + [result.is_excused]
  claim result.is_excused
    == (old @rig.is_faulted(message)
      or (result.reply is :stall and has_excuse(old @excuses.events, message)))
  claim @excuses.events == old @excuses.events + events_of(message, result)

  // Whatever faults are set, a driver's mistake isn't excused unless a device has left.
  claim if result.is_excused and not old @rig.hub.allows(message) {
    any event in old @excuses.events { event is :left(_) }
  }

  claim @expects_stall == (message is :expect_stall) and @message_count == old @message_count + 1
  claim if old @first_breach is none {
    (@first_breach is none) == (result.is_excused or (result.reply is :stall) == old @expects_stall)
  }

  claim if old @first_breach is none and @first_breach is some(breach) {
    breach.number == old @message_count + 1 and breach.offense is :stalled(_, _) | :not_stalled(_)
  }

  @message_count += 1
  was_stall_expected = replace(edit @expects_stall, message is :expect_stall)
  answer = pass_on(edit @rig, edit @excuses, @message_count, message)
  @heard = proof_only(@heard + [message])
  @replies = proof_only(@replies + [answer.reply])
  @excused = proof_only(@excused + [answer.is_excused])
  if answer.refusal is some(refusal) {
    if not was_stall_expected and not answer.is_excused {
      blame(edit @first_breach, @message_count, :stalled(message, refusal))
    }
  } else if was_stall_expected {
    blame(edit @first_breach, @message_count, :not_stalled(message))
  }

  answer
}

fn pass_on(edit rig: Rig, edit excuses: Excuses, number: Int, message: Message) -> Answer {
  proved require every request in rig.unmet { request.number < number }

  var answer = (Answer { reply: rig.handle(number, message), refusal: none }) catch refusal {
    Answer { reply: :stall, refusal, is_excused: refusal is :injected or excuses.covers(message) }
  }

  if answer.refusal is none { excuses.note_accepted(message) }

  // Devices leave after the reply, so this message can't have told the driver about them.
  answer.departures = rig.remove_due(message)
  for departure in answer.departures { excuses.note_departure(departure) }
  answer
}

// Counts bytes that couldn't be decoded as the next message. `expect_stall` doesn't excuse them.
pub fn Referee.reject(edit self, bytes: [u8], error: DecodeError) {
  claim @first_breach is not none
  claim if old @first_breach is none {
    @first_breach is some(breach)
      and breach.number == @heard.size + 1
      and breach.offense is :malformed(_, named)
      and named == error
  }

  @message_count += 1
  header = copy bytes.first_items(messages.header_size)
  blame(edit @first_breach, @message_count, :malformed(header, error))
}

// Call this when the test will send no more.
pub fn Referee.finish(edit self) {
  claim if old @first_breach is none {
    (@first_breach is none) == not (@is_owed_stall() or @is_owed_trouble())
  }

  claim if old @first_breach is none and @first_breach is some(breach) {
    if @is_owed_stall() {
      breach == Breach { number: @heard.size, offense: :stall_never_came }
    } else {
      breach.offense is :never_took_effect(message)
        and @rig.unmet.has(Request { number: breach.number, message })
        and every request in @rig.unmet { breach.number <= request.number }
    }
  }

  if @expects_stall { blame(edit @first_breach, @message_count, :stall_never_came) }
  if @rig.first_unmet() is some(request) {
    blame(edit @first_breach, request.number, :never_took_effect(request.message))
  }
}

fn blame(edit first_breach: Breach?, number: Int, take offense: Offense) {
  if first_breach is none { first_breach = Breach { number, offense } }
}
