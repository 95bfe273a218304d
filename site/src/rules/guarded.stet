// The answers that point to one customer, and are kept out of everyone else's chats.
//
// The agent *ticks* a question, in the editor. An answer to a ticked question is *guarded*, and the
// page draws a lock beside it.
import ./answers { slot_for }
import ./chat { Chat }
import ./mention { mentions }
import ./subject { Subject }
import ./wording { Detail }

pub data GuardedAnswer {
  chat: Int,
  owner: Text,
  detail: Detail,
  answer: Text,
  // If the agent has overruled it, the chats that it matched then.
  matched: List<Int> = [],
}

// This goes by the name, so that it covers the agent's own questions, such as "Billing address".
fn is_address(detail: Detail) -> Bool { detail.contains("address") }

pub fn GuardedAnswer.is_in(self, text: Str) -> Bool {
  claim result == mentions(text, @answer, is_address: @detail.contains("address"))

  mentions(text, @answer, is_address: is_address(@detail))
}

// Whether `text`, as an answer for `detail`, is found in this one, as "48213" is in "ORD-48213".
pub fn GuardedAnswer.has(self, detail: Detail, text: Str) -> Bool {
  claim result == mentions(@answer, text, is_address: detail.contains("address"))

  mentions(@answer, text, is_address: is_address(detail))
}

pub fn guarded_answers(chat: Chat) -> List<GuardedAnswer> {
  claim every slot, answer in chat.guide.answers {
    if chat.guide.is_ticked(slot) {
      any it in result {
        it.chat == chat.id and it.detail == slot.detail and it.answer == answer
      }
    }
  }

  claim every it in result {
    it.chat == chat.id and it.owner == chat.name() and any slot, answer in chat.guide.answers {
      chat.guide.is_ticked(slot)
        and it.detail == slot.detail
        and it.answer == answer
        and it.matched == (chat.overruled.answers.get(slot) else [])
    }
  }

  var found = List<GuardedAnswer>()
  for slot, answer in chat.guide.answers {
    if chat.guide.is_guarded(slot) {
      matched = chat.overruled.answers.get(slot) else []
      found.push(GuardedAnswer {
        chat: chat.id,
        owner: chat.name(),
        detail: slot.detail,
        answer,
        matched,
      })
    }
  }

  found
}

// Whether `chat` has this detail as a guarded one of its own, and the agent has overruled that
// match in the other customer's chat.
fn GuardedAnswer.is_shared_with(self, chat: Chat) -> Bool {
  @matched.has(chat.id) and guarded_answers(chat).any(own => @is_in(own.answer))
}

// Whether the answer that fills `detail` has this one in it, and may go in a reply even so.
fn GuardedAnswer.is_excused_in(self, chat: Chat, subject: Subject, detail: Detail) -> Bool {
  slot_for(chat.guide.answers, subject, detail) is some(slot)
    and (chat.overruled.answers.has(slot) or @is_shared_with(chat))
    and @is_in(chat.guide.answers[slot])
}

// Whether it's in the reply that `text` makes for `chat`, other than in answers that are excused.
pub fn GuardedAnswer.holds_up(self, chat: Chat, text: Str, subject: Subject) -> Bool {
  spec is_found = @is_in(chat.filled(text, subject))
  claim if result { is_found }

  // It's let through only if it's in an answer that the agent has overruled, or in the answer of
  // a chat that it matched when she overruled it.
  claim if is_found and not result {
    any detail in wording.blanks(text) {
      slot_for(chat.guide.answers, subject, detail) is some(slot)
        and @is_in(chat.guide.answers[slot])
        and (chat.overruled.answers.has(slot) or @matched.has(chat.id))
    }
  }

  if not @is_in(chat.filled(text, subject)) { return false }
  excused = wording.blanks(text).filter(detail => @is_excused_in(chat, subject, detail))
  if excused.is_empty() { return true }

  var rest = chat.guide.answers_for(subject)
  for detail in excused { rest[detail] = " " }
  @is_in(wording.filled_text(text, rest))
}
