// The answers that point to one customer, and are kept out of everyone else's chats.
import ./chat { Chat }
import ./mention { mentions }
import ./wording { Detail }

pub data GuardedAnswer { chat: Int, owner: Text, detail: Detail, answer: Text }

// This goes by the name, so that it covers the agent's own questions, such as "Billing address".
fn is_address(detail: Detail) -> Bool { detail.contains("address") }

pub fn GuardedAnswer.is_in(self, text: Str) -> Bool {
  mentions(text, @answer, is_address: is_address(@detail))
}

// Whether `text`, as an answer for `detail`, is found in this one, as "48213" is in "ORD-48213".
pub fn GuardedAnswer.has(self, detail: Detail, text: Str) -> Bool {
  mentions(@answer, text, is_address: is_address(detail))
}

pub fn guarded_answers(chat: Chat) -> List<GuardedAnswer> {
  claim every detail, answer in chat.guide.answers {
    if chat.guide.is_ticked(detail) {
      any it in result { it.chat == chat.id and it.detail == detail and it.answer == answer }
    }
  }

  claim every it in result {
    it.chat == chat.id
      and it.owner == chat.name()
      and chat.guide.is_ticked(it.detail)
      and chat.guide.answers.get(it.detail) == it.answer
  }

  var found = List<GuardedAnswer>()
  for detail, answer in chat.guide.answers {
    if chat.guide.is_guarded(detail) {
      found.push(GuardedAnswer { chat: chat.id, owner: chat.name(), detail, answer })
    }
  }

  found
}
