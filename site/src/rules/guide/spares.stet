// Clearing away the orders and items that nothing is for. An order is *spare* if it has nothing but
// another order's number.
part of guide

// Clears away the orders and items that a procedure's leaving has made spare. The latest goes
// first, so that of two spare orders with the same number, the earlier stays.
fn Guide.clear_away(edit self) {
  claim @is_cleared_from(old self)
  claim every slot: Slot {
    if (old self).is_out(slot) { @is_out(slot) }
  }

  for order in reverse @orders.ids() {
    invariant @is_cleared_from(old self)
    invariant every slot: Slot {
      if (old self).is_out(slot) { @is_out(slot) }
    }

    spec earlier = self
    if @twin_of_spare(order) is some(twin) {
      @merge_number(name_slot(:order(order)), name_slot(:order(twin)))
      proof clearing_adds_up(old self, earlier, self)
    }
  }

  @orders.keep_only(@subjects_in_use())
}

// Those that have a procedure or an answer.
fn Guide.subjects_in_use(self) -> List<Subject> {
  @assignments.map(it => it.subject) + @answers.keys().map(slot => slot.subject)
}

// Another order with the same number, if this one has no procedure and no other answer.
fn Guide.twin_of_spare(self, order: Int) -> Int? {
  claim if result is some(other) {
    @could_spare(self, name_slot(:order(order)))
      and are_namesakes(@answers, :order(order), :order(other))
  }

  if @assignments.any(it => it.subject.order_id() == order) { return none }
  number = name_slot(:order(order))
  if @answers.any((slot, _) => slot.subject.order_id() == order and slot != number) { return none }

  @orders.ids().first_where(other => are_namesakes(@answers, :order(order), :order(other)))
}

// The answer in `spare` goes. The one in `kept` takes over its guard, and the steps that used it.
fn Guide.merge_number(edit self, spare: Slot, kept: Slot) {
  proved require @could_spare(self, spare) and kept != spare and kept.detail == spare.detail
  proved require @answers.has(spare) and @answers.has(kept)
  proved require squeezed(@answers[spare]) == squeezed(@answers[kept])
  claim @is_cleared_from(old self)
  claim every slot: Slot {
    if (old self).is_out(slot) { @is_out(slot) }
  }

  redirect(edit @records, spare, @answers[spare], kept, @answers[kept])
  if @questions[spare].step.is_ticked { @questions[kept].step.is_ticked = true }
  @answers.retain((slot, _) => slot != spare)
  @questions.swap_remove(spare)

  prove every slot: Slot {
    @answers.get(slot) == if slot == spare { none } else { (old @answers).get(slot) }
  }

  prove every slot: Slot { @keeps_question_of(old self, slot) }
  prove @stands_for(old self, spare, kept)
  prove every key, was in old @records {
    @records.get(key) is some(record)
      and (is_outdated(was.used, old @answers)
        or every slot, text in record.used { @answers.get(slot) == text })
  }

  prove every key: Key { @keeps_progress_of(old self, key) }
  prove every it in @assignments {
    every detail: Detail {
      answer_for(@answers, it.subject, detail) == answer_for(old @answers, it.subject, detail)
    }
  }
}

// What stands for a subject that may have gone: an item's order, or else an order that had the same
// number in `earlier`, or else the customer.
pub fn Guide.heir_of(self, subject: Subject, earlier: Answers) -> Subject {
  claim @orders.has(result)
  claim if @orders.has(subject) { result == subject }

  if @orders.has(subject) { return subject }
  order = subject.widened(:order)
  if @orders.has(order) { return order }
  twin = @orders.items.first_where(it => are_namesakes(earlier, order, :order(it.order)))
  if twin is some(item) { :order(item.order) } else { :customer }
}

pub spec fn Guide.is_cleared_from(self, earlier: Guide) -> Bool {
  identical(@assignments, earlier.assignments)
    and identical(@scopes, earlier.scopes)
    and @keeps_answers_of(earlier)
    and (every key: Key { @keeps_progress_of(earlier, key) })
    and if @has_every_answer_of(earlier) { identical(self, Guide { ..earlier, orders: @orders }) }
}

pub spec fn Guide.has_every_answer_of(self, earlier: Guide) -> Bool {
  every slot, _ in earlier.answers { @answers.has(slot) }
}

// Whether the answers are `earlier`'s, and no less guarded. One may have gone only if it's a lone
// number, and another order still has that.
pub spec fn Guide.keeps_answers_of(self, earlier: Guide) -> Bool {
  (every slot, text in @answers { earlier.answers.get(slot) == text })
    and (every slot: Slot { @keeps_question_of(earlier, slot) })
    and every slot, _ in earlier.answers {
      @answers.has(slot) or (@could_spare(earlier, slot) and @still_knows(earlier, slot))
    }
}

spec fn Guide.still_knows(self, earlier: Guide, slot: Slot) -> Bool {
  opaque
  @answers.has(slot) or any other, _ in @answers { @stands_for(earlier, slot, other) }
}

// A question goes only with its answer, and changes only by gaining a tick.
spec fn Guide.keeps_question_of(self, earlier: Guide, slot: Slot) -> Bool {
  opaque
  (earlier.answers.has(slot) and not @answers.has(slot))
    or @questions.get(slot) == earlier.questions.get(slot)
    or (earlier.questions.get(slot) is some(was) and @questions.get(slot) == was.ticked())
}

// Whether `slot` had the number of an order that had no other answer, and now has no procedure.
spec fn Guide.could_spare(self, earlier: Guide, slot: Slot) -> Bool {
  slot.detail == "order number"
    and slot.subject is :order(order)
    and (every it in @assignments { it.subject.order_id() != order })
    and every other, _ in earlier.answers { other == slot or other.subject.order_id() != order }
}

// Whether `other` has the number that `slot` had, and is guarded if that was.
pub spec fn Guide.stands_for(self, earlier: Guide, slot: Slot, other: Slot) -> Bool {
  other.detail == slot.detail
    and earlier.answers.get(slot) is some(text)
    and @answers.get(other) is some(same)
    and squeezed(same) == squeezed(text)
    and (@questions[other].step.is_ticked or not earlier.questions[slot].step.is_ticked)
}

// Clearing away one order and then another is as safe as clearing away one.
proof fn clearing_adds_up(first: Guide, second: Guide, third: Guide) {
  require second.is_cleared_from(first) and third.is_cleared_from(second)
  claim third.is_cleared_from(first)

  prove every slot, text in third.answers { first.answers.get(slot) == text }
  prove every slot: Slot { third.keeps_question_of(first, slot) }
  prove every slot, _ in first.answers { third.answers.has(slot) or third.could_spare(first, slot) }

  prove every slot, _ in first.answers { third.still_knows(first, slot) } by {
    a_number_is_handed_on(first, second, third, slot)
  }

  prove every key: Key { third.keeps_progress_of(first, key) } by {
    a_step_is_handed_on(first, second, third, key)
  }
}

proof fn a_number_is_handed_on(first: Guide, second: Guide, third: Guide, slot: Slot) {
  require second.keeps_answers_of(first)
    and third.keeps_answers_of(second)
    and first.answers.has(slot)
  claim third.still_knows(first, slot)
}

proof fn a_step_is_handed_on(first: Guide, second: Guide, third: Guide, key: Key) {
  require second.keeps_progress_of(first, key) and third.keeps_progress_of(second, key)
  require first.has_every_answer_of(second) and second.has_every_answer_of(third)
  claim third.keeps_progress_of(first, key)
}
