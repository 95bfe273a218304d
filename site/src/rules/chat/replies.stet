// Filling in a reply, and overruling a match. The search is the desk's, which sees the other chats.
part of chat

pub fn Chat.filled(self, text: Str, subject: Subject) -> Text {
  wording.filled_text(text, @guide.answers_for(subject))
}

// `matched` has the ids of the chats whose answers it matches.
pub fn Chat.overrule_answer(edit self, slot: Slot, matched: List<Int>) {
  claim @is_unchanged_from(old self)
  claim every other: Slot {
    @overruled.answers.get(other)
      == if other == slot { some(matched) } else { (old @overruled).answers.get(other) }
  }

  @overruled.add_answer(slot, matched)
}

// The reply that `text` makes is let through for as long as it reads as `filled`.
pub fn Chat.overrule_reply(edit self, text: Str, subject: Subject, filled: Str) {
  claim @is_unchanged_from(old self)

  @overruled.add_reply(text, subject, filled)
}

pub fn Chat.has_overruled_reply(self, text: Str, subject: Subject) -> Bool {
  @overruled.reply(text, subject) == @filled(text, subject)
}

// Whether the two are the same, apart from what the agent has overruled.
pub spec fn Chat.is_unchanged_from(self, earlier: Chat) -> Bool {
  identical(self, Chat { ..earlier, overruled: @overruled })
}
