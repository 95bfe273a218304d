// An order is spare if it has nothing but another order's number. This says when one is, and what a
// guide has to keep as it clears one away.
import ./guide { Guide }
import ./names { are_namesakes, name_slot, squeezed }
import ./subject { Slot }
import ./weave { Key }

// Another order with the same number, if this one has no procedure and no other answer.
pub fn twin_of_spare(guide: Guide, order: Int) -> Int? {
  claim if result is some(other) {
    could_spare(guide, guide, name_slot(:order(order)))
      and are_namesakes(guide.answers, :order(order), :order(other))
  }

  if guide.assignments.any(it => it.subject.order_id() == order) { return none }
  number = name_slot(:order(order))
  if guide.answers.any((slot, _) => slot.subject.order_id() == order and slot != number) {
    return none
  }

  guide.orders.ids()
    .first_where(other => are_namesakes(guide.answers, :order(order), :order(other)))
}

// Whether the answers are `earlier`'s, and no less guarded. One may have gone only if it's a lone
// number, and another order still has that.
pub spec fn keeps_answers_of(guide: Guide, earlier: Guide) -> Bool {
  (every slot, text in guide.answers { earlier.answers.get(slot) == text })
    and (every slot: Slot { keeps_question_of(guide, earlier, slot) })
    and every slot, _ in earlier.answers {
      guide.answers.has(slot)
        or (could_spare(guide, earlier, slot) and still_knows(guide, earlier, slot))
    }
}

spec fn still_knows(guide: Guide, earlier: Guide, slot: Slot) -> Bool {
  opaque
  guide.answers.has(slot)
    or any other, _ in guide.answers { stands_for(guide, earlier, slot, other) }
}

// A question goes only with its answer, and changes only by gaining a tick.
pub spec fn keeps_question_of(guide: Guide, earlier: Guide, slot: Slot) -> Bool {
  opaque
  (earlier.answers.has(slot) and not guide.answers.has(slot))
    or guide.questions.get(slot) == earlier.questions.get(slot)
    or (earlier.questions.get(slot) is some(was) and guide.questions.get(slot) == was.ticked())
}

// Whether `slot` had the number of an order that had no other answer, and now has no procedure.
pub spec fn could_spare(guide: Guide, earlier: Guide, slot: Slot) -> Bool {
  slot.detail == "order number"
    and slot.subject is :order(order)
    and (every it in guide.assignments { it.subject.order_id() != order })
    and every other, _ in earlier.answers { other == slot or other.subject.order_id() != order }
}

// Whether `other` has the number that `slot` had, and is guarded if that was.
pub spec fn stands_for(guide: Guide, earlier: Guide, slot: Slot, other: Slot) -> Bool {
  other.detail == slot.detail
    and earlier.answers.get(slot) is some(text)
    and guide.answers.get(other) is some(same)
    and squeezed(same) == squeezed(text)
    and (guide.questions[other].step.is_ticked or not earlier.questions[slot].step.is_ticked)
}

// Clearing away one order and then another is as safe as clearing away one.
pub proof fn clearing_adds_up(first: Guide, second: Guide, third: Guide) {
  require second.is_cleared_from(first) and third.is_cleared_from(second)
  claim third.is_cleared_from(first)

  prove every slot, text in third.answers { first.answers.get(slot) == text }
  prove every slot: Slot { keeps_question_of(third, first, slot) }
  prove every slot, _ in first.answers {
    third.answers.has(slot) or could_spare(third, first, slot)
  }

  prove every slot, _ in first.answers { still_knows(third, first, slot) } by {
    a_number_is_handed_on(first, second, third, slot)
  }

  prove every key: Key { third.remembers_still(first, key) } by {
    a_step_is_handed_on(first, second, third, key)
  }
}

proof fn a_number_is_handed_on(first: Guide, second: Guide, third: Guide, slot: Slot) {
  require keeps_answers_of(second, first)
    and keeps_answers_of(third, second)
    and first.answers.has(slot)
  claim still_knows(third, first, slot)
}

proof fn a_step_is_handed_on(first: Guide, second: Guide, third: Guide, key: Key) {
  require second.remembers_still(first, key) and third.remembers_still(second, key)
  require first.has_every_answer_of(second) and second.has_every_answer_of(third)
  claim third.remembers_still(first, key)
}
