// What the agent does with a step: answer it, do it, copy it again, let it stand or take it back.
part of guide

// Gives a question its first answer, or corrects it.
pub fn Guide.answer(edit self, question: Question, text: Str) {
  spec asked = Key.question(question.slot())
  claim @answers.get(question.slot()) == text
  claim identical(
    @records.get(asked),
    some(record_of_answer((old @records).get(asked), question, @answers)),
  )
  claim @keeps_used_slots_of(old self)
  claim every key: Key { key == asked or @keeps_used_texts_of(old self, key) }

  claim every other, was in old @answers { other == question.slot() or @answers.get(other) == was }

  claim identical(@assignments, old @assignments)
    and identical(@scopes, old @scopes)
    and @questions.get(question.slot()) == (old self).with_earlier_tick(question)
  claim every key: Key {
    @is_unanswered(key) == (key != asked and (old self).is_unanswered(key))
  }

  claim every other: Slot {
    is_untouched = (old @answers).get(question.slot()) == text
      or not (old self).depends_on(other, question.slot())
    if (old self).is_out(other) and other != question.slot() and is_untouched { @is_out(other) }
  }

  // Every step that used another answer to it is reopened, and no other step is.
  claim every key, record in old @records {
    if key != asked and record.used.get(question.slot()) is some(was) and was != text {
      @is_stale(key)
    }
  }

  claim every key, record in old @records {
    if key != asked and not record.used.has(question.slot()) {
      is_correction = (old @answers).get(question.slot()) is some(was) and was != text
      is_reopened = is_correction and is_ahead_of(question.slot(), key, record, old @questions)
      @is_stale(key) == (is_reopened or (old self).is_stale(key))
    }
  }

  (slot, kept) = (question.slot(), @with_earlier_tick(question))
  earlier = copy @records.get(:question(slot))
  file_answer(edit @answers, edit @records, @questions, slot, text)
  @questions[slot] = kept
  @records[:question(slot)] = record_of_answer(earlier, question, @answers)

  prove every key, was in old @records {
    if key != asked
        and was.asking == :unanswered
        and not is_outdated(was.used, old @answers)
        and (not was.used.has(question.slot()) or (old @answers).get(question.slot()) == text) {
      @records.get(key) is some(record) and not is_outdated(record.used, @answers)
    }
  }

  prove every key, was in old @records {
    if key != asked and not was.used.has(question.slot()) {
      is_correction = (old @answers).get(question.slot()) is some(first) and first != text
      @records.get(key) is some(record)
        and is_outdated(record.used, @answers)
          == (is_outdated(was.used, old @answers)
            or (is_correction and is_ahead_of(question.slot(), key, was, old @questions)))
    }
  }
}

// Notes that a reply was sent, a question was put or a task was done. Returns false, and changes
// nothing, if that has already happened and still stands.
pub fn Guide.carry_out(edit self, row: Row) -> Bool {
  claim result == ((old self).stage(row) is :to_do | :reopened and row.step.kind != :look_up)
  claim if not result { identical(self, old self) }
  claim identical(self, Guide { ..old self, records: @records })
  claim @keeps_other_records_of(old self, row.key)
  claim if result {
    @is_unanswered(row.key) == (row.step.kind == :ask) and not @is_stale(row.key)
  }

  claim every key, record in old @records { key == row.key or @records.get(key) == record }
  claim if result { @is_noted(old self, row.key, row.step, row.subject) }
  claim @keeps_used_slots_of(old self)

  claim every key: Key {
    key == row.key
      or (@is_unanswered(key) == (old self).is_unanswered(key)
        and @is_stale(key) == (old self).is_stale(key))
  }

  claim every slot: Slot {
    if (old self).is_out(slot) { @is_out(slot) }
  }

  claim if result
      and row.step.kind == :ask
      and row.key is :question(slot)
      and (old self).wants(slot) {
    @is_out(slot)
  }

  if @stage(row) is not (:to_do | :reopened) or row.step.kind == :look_up { return false }
  used = used_in_all(@records.get(row.key)?.used else Map(), row.step, row.subject, @answers)
  @records[row.key] = Record {
    used,
    asking: if row.step.kind == :ask { :unanswered } else { :never_put },
  }

  true
}

// The step may have been reworded since it was done, and has now used this wording's answers too.
pub fn Guide.copy_again(edit self, row: Row) {
  claim identical(self, Guide { ..old self, records: @records })
  claim @keeps_other_records_of(old self, row.key)
  claim @keeps_used_slots_of(old self) and every key: Key { @keeps_progress_of(old self, key) }
  claim every slot: Slot {
    is_added =
      (old @records).has(row.key) and row.step.draws_on(row.subject, slot) and @answers.has(slot)
    @has_used_slot(row.key, slot) == (is_added or (old self).has_used_slot(row.key, slot))
  }

  claim every slot: Slot {
    if (old self).is_out(slot) { @is_out(slot) }
  }

  if edit @records.get(row.key) is some(record) {
    add_used(edit record.used, row.step, row.subject, @answers)
  }
}

// The agent has looked at a reopened step, and what she did is still right.
pub fn Guide.let_stand(edit self, row: Row) {
  claim every key, record in old @records { key == row.key or @records.get(key) == record }
  claim if (old @records).has(row.key) { @is_noted(old self, row.key, none, row.subject) }
  claim @keeps_used_slots_of(old self)

  claim every slot: Slot {
    if (old self).is_out(slot) { @is_out(slot) }
  }

  if edit @records.get(row.key) is some(record) {
    record.used = used_in_all(record.used, none, row.subject, @answers)
  }
}

// Forgets that a step was done. A question can only be corrected, so that it isn't asked twice.
pub fn Guide.take_back(edit self, key: Key) {
  claim every slot: Slot {
    if (old self).is_out(slot) { @is_out(slot) }
  }

  if key is :step(_, _, _) { @records.swap_remove(key) }
}

// A claim can't edit a guide, so it speaks of copies such as these.
pub fn Guide.with_done(self, row: Row) -> Guide {
  var guide = self
  _ = guide.carry_out(row)
  guide
}

pub fn Guide.with_answer(self, question: Question, text: Str) -> Guide {
  var guide = self
  guide.answer(question, text)
  guide
}
