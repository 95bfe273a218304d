// The answers that point to one customer, and are kept out of everyone else's chats.
import ./chat { Chat }
import ./mention { mentions }
import ./wording { Detail }

pub data GuardedAnswer {
  chat: Int,
  owner: Text,
  detail: Detail,
  answer: Text,
  // If the agent has said that it belongs to its owner, the chats that it matched then.
  matched: List<Int> = [],
}

// This goes by the name, so that it covers the agent's own questions, such as "Billing address".
fn is_address(detail: Detail) -> Bool { detail.contains("address") }

pub fn GuardedAnswer.is_in(self, text: Str) -> Bool {
  claim result == mentions(text, @answer, is_address: @detail.contains("address"))

  mentions(text, @answer, is_address: is_address(@detail))
}

// Whether `text`, as an answer for `detail`, is found in this one, as "48213" is in "ORD-48213".
pub fn GuardedAnswer.has(self, detail: Detail, text: Str) -> Bool {
  claim result == mentions(@answer, text, is_address: detail.contains("address"))

  mentions(@answer, text, is_address: is_address(detail))
}

pub fn guarded_answers(chat: Chat) -> List<GuardedAnswer> {
  claim every detail, answer in chat.guide.answers {
    if chat.guide.is_ticked(detail) {
      any it in result {
        it.chat == chat.id and it.detail == detail and it.answer == answer
      }
    }
  }

  claim every it in result {
    it.chat == chat.id
      and it.owner == chat.name()
      and chat.guide.is_ticked(it.detail)
      and chat.guide.answers.get(it.detail) == it.answer
      and it.matched == (chat.vouched.answers.get(it.detail) else [])
  }

  var found = List<GuardedAnswer>()
  for detail, answer in chat.guide.answers {
    if chat.guide.is_guarded(detail) {
      matched = chat.vouched.answers.get(detail) else []
      found.push(GuardedAnswer { chat: chat.id, owner: chat.name(), detail, answer, matched })
    }
  }

  found
}

// Whether `chat` has this detail as a guarded one of its own, and the agent has said that it
// belongs to the other customer as well.
fn GuardedAnswer.is_shared_with(self, chat: Chat) -> Bool {
  @matched.has(chat.id) and guarded_answers(chat).any(own => @is_in(own.answer))
}

// Whether the chat's answer for `detail` has this one in it, and may go in its replies even so.
fn GuardedAnswer.is_excused_in(self, chat: Chat, detail: Detail) -> Bool {
  (chat.vouched.answers.has(detail) or @is_shared_with(chat))
    and chat.guide.answers.get(detail) is some(own)
    and @is_in(own)
}

// Whether it's in the reply that `text` makes for `chat`, other than in answers that are excused.
pub fn GuardedAnswer.holds_up(self, chat: Chat, text: Str) -> Bool {
  spec is_found = @is_in(wording.filled_text(text, chat.guide.answers))
  claim if result { is_found }

  // It's let through only if it's in an answer that the agent has vouched for, or in the answer of
  // a chat that it matched when she vouched for it.
  claim if is_found and not result {
    any detail in wording.blanks(text) {
      chat.guide.answers.get(detail) is some(own)
        and @is_in(own)
        and (chat.vouched.answers.has(detail) or @matched.has(chat.id))
    }
  }

  if not @is_in(wording.filled_text(text, chat.guide.answers)) { return false }
  excused = wording.blanks(text).filter(detail => @is_excused_in(chat, detail))
  if excused.is_empty() { return true }

  var rest = chat.guide.answers
  for detail in excused { rest[detail] = " " }
  @is_in(wording.filled_text(text, rest))
}
