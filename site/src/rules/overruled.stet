// The answers and replies of one chat in which the search found another customer's detail, and
// which the agent has *overruled* by pressing "It belongs here".
import json { Json }
import ./answers { Answers }
import ./earlier { OverruledV1 }
import ./subject { Item, Slot, Subject, first_item }
import ./wording

pub type Overruled {
  // For each such answer, the ids of the chats that it matched. Their answers aren't copied here,
  // so that those can be erased.
  pub readonly answers: Map<Slot, List<Int>> = Map(),
  // For each such reply, its wording and what it's for, and the text that it had.
  pub readonly replies: Map<(Text, Item), Text> = Map(),
}

pub Overruled is Json {
  version = 2
  fn upgrade(take old: OverruledV1) -> Overruled {
    var overruled = Overruled { answers: earlier.by_slot(old.answers) }
    for text, filled in old.replies { overruled.add_reply(text, :item(first_item), filled) }
    overruled
  }
}

pub fn Overruled.new() -> Overruled { Overruled {} }

pub fn Overruled.add_answer(edit self, slot: Slot, matched: List<Int>) { @answers[slot] = matched }

pub fn Overruled.add_reply(edit self, text: Str, subject: Subject, filled: Str) {
  @replies[(text, subject.filed_under())] = filled
}

// The text that this reply had when the agent overruled it.
pub fn Overruled.reply(self, text: Str, subject: Subject) -> Text? {
  @replies.get((text, subject.filed_under()))
}

// The answer in `slot` has changed, so it's no longer overruled, and nor is a reply with it.
pub fn Overruled.forget(edit self, slot: Slot) {
  @answers.swap_remove(slot)
  @replies.retain(
    ((text, item), _) => not (slot.subject.covers(:item(item))
      and wording.blanks(text).has(slot.detail))
  )
}

// An answer that has gone with its order is no longer overruled.
pub fn Overruled.forget_gone(edit self, before: Answers, after: Answers) {
  @answers.retain((slot, _) => after.has(slot) or not before.has(slot))
}
