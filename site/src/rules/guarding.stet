// Nothing that happens in a chat ends an answer's guard. The page calls nothing here.
import ./chat { Chat, Event }
import ./corrections
import ./guide { Guide }
import ./names { squeezed }
import ./subject { Slot }
import ./turns { Time }

// Whether the answer that was in `slot` is guarded. If it was a doubled order number that has gone,
// the same number has to be guarded in another order.
pub spec fn is_still_guarded(guide: Guide, earlier: Guide, slot: Slot) -> Bool {
  opaque
  if guide.answers.has(slot) { return guide.is_ticked(slot) }
  earlier.answers.get(slot) is some(was) and any other, text in guide.answers {
    other.detail == slot.detail and squeezed(text) == squeezed(was) and guide.is_ticked(other)
  }
}

// An answer that's guarded still is after any event, even a correction.
pub proof fn a_guard_stays(before: Chat, slot: Slot, event: Event, now: Time) {
  require before.guide.answers.has(slot) and before.guide.is_ticked(slot)
  claim if before.after(event, now) returns chat {
    is_still_guarded(chat.guide, before.guide, slot)
  }

  corrections.an_answer_is_kept(before, slot, event, now)
  if event is :move(_, _, _) and before.after(event, now) returns chat {
    the_same_procedures_keep_it(chat.guide, before.guide, slot)
  }
}

pub spec fn has_procedures_of(guide: Guide, earlier: Guide) -> Bool {
  every at, it in earlier.assignments { guide.assignments.get(at)?.procedure == it.procedure }
}

proof fn the_same_procedures_keep_it(guide: Guide, earlier: Guide, slot: Slot) {
  require guide.keeps_answers_of(earlier) and has_procedures_of(guide, earlier)
  require earlier.answers.has(slot) and earlier.is_ticked(slot)
  claim is_still_guarded(guide, earlier, slot)

  prove every other, _ in guide.answers {
    if guide.stands_for(earlier, slot, other) { guide.is_ticked(other) }
  }
}
