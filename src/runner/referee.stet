// Passes one test's messages to its hub, and remembers the first that broke a rule.
pub module

import codec
import hub/descriptors { Layout }
import hub/emulator { Hub, Refusal }
import wire/messages { DecodeError, Message }
import wire/replies { Reply }

// Messages are numbered from 1, as in the transcript.
pub data Breach { number: Int, offense: Offense }

pub type Offense =
  | stalled(Message, Refusal)
  | not_stalled(Message)
  | stall_never_came
  | malformed(header: List<u8>, DecodeError)

pub fn Breach.describe(self) -> Text {
  match @offense {
    :stalled(message, refusal) =>
      "message {@number} ({message.describe()}) was stalled: {refusal.description}"
    :not_stalled(message) =>
      "message {@number} ({message.describe()}) was accepted, but a stall was expected"
    :stall_never_came => "message {@number} (expect_stall) has no message after it"
    :malformed(header, error) =>
      "message {@number} (starting {codec.hex(header)}) {error.description}"
  }
}

pub data Answer { reply: Reply, refusal: Refusal? }

pub type Referee {
  hub: Hub,
  expects_stall: Bool = false,
  pub readonly message_count: Int = 0,
  pub readonly first_breach: Breach? = none,
}
  // Nothing that a test does later replaces its first breach, or clears it.
  claim every method {
    old @first_breach is none or @first_breach == old @first_breach
  }

pub fn Referee.new(layout: Layout) -> Referee { Referee { hub: Hub(layout) } }

pub fn Referee.answer(edit self, message: Message) -> Answer {
  claim if message is :read(address, _) | :write(address, _, _) {
    old @hub.is_configured(address) or result.reply is :stall
  }

  claim @expects_stall == (message is :expect_stall) and @message_count == old @message_count + 1
  claim if old @first_breach is none {
    (@first_breach is none) == ((result.reply is :stall) == old @expects_stall)
  }

  claim if old @first_breach is none and @first_breach is some(breach) {
    breach.number == old @message_count + 1
  }

  @message_count += 1
  was_stall_expected = replace(edit @expects_stall, message is :expect_stall)
  reply = @hub.handle(message) catch refusal {
    if not was_stall_expected { @blame(:stalled(message, refusal)) }
    return Answer { reply: :stall, refusal }
  }

  if was_stall_expected { @blame(:not_stalled(message)) }
  Answer { reply, refusal: none }
}

// Counts bytes that couldn't be decoded as the next message. `expect_stall` doesn't excuse them.
pub fn Referee.reject(edit self, bytes: [u8], error: DecodeError) {
  claim @first_breach is not none

  @message_count += 1
  @blame(:malformed(copy bytes.first_items(messages.header_size), error))
}

// Call this when the test will send no more.
pub fn Referee.finish(edit self) {
  if @expects_stall { @blame(:stall_never_came) }
}

fn Referee.blame(edit self, take offense: Offense) {
  if @first_breach is none { @first_breach = Breach { number: @message_count, offense } }
}
