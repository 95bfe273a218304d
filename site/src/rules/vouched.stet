// What the agent has said belongs in one chat, though the search found another customer's detail.
import json { Json }
import ./wording { Detail }

pub type Vouched {
  // For each such answer, the ids of the chats that it matched. Their answers aren't copied here,
  // so that those can be erased.
  pub readonly answers: Map<Detail, List<Int>> = Map(),
  // For each such reply, its wording and the text that it had.
  pub readonly replies: Map<Text, Text> = Map(),
}

pub Vouched is Json

pub fn Vouched.new() -> Vouched { Vouched {} }

pub fn Vouched.add_answer(edit self, detail: Detail, matched: List<Int>) {
  @answers[detail] = matched
}

pub fn Vouched.add_reply(edit self, text: Str, filled: Str) { @replies[text] = filled }

// The answer for `detail` has changed, so what she said of it, or of a reply with it, is over.
pub fn Vouched.forget(edit self, detail: Detail) {
  @answers.swap_remove(detail)
  @replies.retain((text, _) => not wording.blanks(text).has(detail))
}
