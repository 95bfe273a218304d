// What the agent has said belongs in one chat, though the search found another customer's detail.
import json { Json }
import ./answers { Answers }
import ./earlier { VouchedV1 }
import ./subject { Item, Slot, Subject, first_item }
import ./wording

pub type Vouched {
  // For each such answer, the ids of the chats that it matched. Their answers aren't copied here,
  // so that those can be erased.
  pub readonly answers: Map<Slot, List<Int>> = Map(),
  // For each such reply, its wording and what it's for, and the text that it had.
  pub readonly replies: Map<(Text, Item), Text> = Map(),
}

pub Vouched is Json {
  version = 2
  fn upgrade(take old: VouchedV1) -> Vouched {
    var vouched = Vouched { answers: earlier.by_slot(old.answers) }
    for text, filled in old.replies { vouched.add_reply(text, :item(first_item), filled) }
    vouched
  }
}

pub fn Vouched.new() -> Vouched { Vouched {} }

pub fn Vouched.add_answer(edit self, slot: Slot, matched: List<Int>) { @answers[slot] = matched }

pub fn Vouched.add_reply(edit self, text: Str, subject: Subject, filled: Str) {
  @replies[(text, subject.filed_under())] = filled
}

// The text that this reply had when the agent vouched for it.
pub fn Vouched.reply(self, text: Str, subject: Subject) -> Text? {
  @replies.get((text, subject.filed_under()))
}

// The answer in `slot` has changed, so what she said of it, or of a reply with it, is over.
pub fn Vouched.forget(edit self, slot: Slot) {
  @answers.swap_remove(slot)
  @replies.retain(
    ((text, item), _) => not (slot.subject.covers(:item(item))
      and wording.blanks(text).has(slot.detail))
  )
}

// An answer that has gone with its order is no longer vouched for.
pub fn Vouched.forget_gone(edit self, before: Answers, after: Answers) {
  @answers.retain((slot, _) => after.has(slot) or not before.has(slot))
}
