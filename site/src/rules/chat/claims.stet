// The words in which claims speak of a chat and its events.
part of chat

pub spec fn Chat.customer_wrote_last(self) -> Bool { @last_word is :customer | :customer_answered }

spec fn Chat.is_asking(self) -> Bool {
  any row in @guide.rows() { @guide.stage(row) == :awaiting }
}

pub spec fn Chat.has_work(self) -> Bool {
  any entry in plan(@guide) { entry.is_actionable() }
}

// Whether the event answers a question that the agent has put, from the guide or in her own words.
pub spec fn Chat.is_answered_by(self, event: Event) -> Bool {
  event is :answer(slot, _)
    and @entry(:question(slot)) is some(entry)
    and (@guide.is_unanswered(:question(slot))
      or (@last_word == :agent_asked and entry.row.step.kind == :ask and entry.stage == :to_do))
}

// Whether the event is the customer's first answer to a question, which may not have been put yet.
pub spec fn Chat.is_first_told_by(self, event: Event) -> Bool {
  event is :answer(slot, _)
    and @entry(:question(slot)) is some(entry)
    and entry.row.step.kind == :ask
    and entry.stage == :to_do
}

// The step that the event carries out, if it's one that the agent can do.
pub spec fn Chat.step_done_by(self, event: Event) -> Row? {
  :carry_out(key) = event else return none
  entry = try @entry(key)
  can_do = entry.is_ready and entry.stage is :to_do | :reopened and entry.row.step.kind != :look_up
  if can_do { entry.row } else { none }
}

// Whether the event puts a question again while it's still out.
pub spec fn Chat.is_repeated_by(self, event: Event) -> Bool {
  event is :copy_again(key) and @entry(key)?.stage == :awaiting
}

// Whether the event is the answer to the question for `slot`, or a change to an answer that it
// depends on, or removes or moves a procedure that has it.
pub spec fn Chat.is_withdrawn_by(self, slot: Slot, event: Event) -> Bool {
  match event {
    :answer(other, text) =>
      other == slot or (@guide.depends_on(slot, other) and @guide.answers.get(other) != text)
    :drop(id, subject) | :move(id, subject, _) => @guide.is_asked_by(id, subject, slot)
    else => false
  }
}
