// Adding, removing and moving procedures, and taking along whatever else the chat has for them.
part of chat

fn Chat.assign(edit self, procedure: Procedure, target: Target) {
  @guide.assign(procedure, target)
  @resume()
}

fn Chat.drop(edit self, id: Int, subject: Subject) {
  claim identical(self, Chat { ..old self, guide: @guide, overruled: @overruled })
  claim @keeps_answers_of(old self)
  claim every slot, _ in old @guide.answers {
    if (old @guide).is_ticked(slot) { guarding.is_still_guarded(@guide, old @guide, slot) }
  }

  claim every key: Key { @guide.keeps_progress_of(old @guide, key) }
  claim every slot: Slot {
    if (old @guide).is_out(slot) and not (old @guide).is_asked_by(id, subject, slot) {
      @guide.is_out(slot)
    }
  }

  answers = copy @guide.answers
  @guide.drop(id, subject)
  @overruled.forget_gone(answers, @guide.answers)
}

fn Chat.move(edit self, id: Int, subject: Subject, target: Target) {
  claim @id == old @id and identical(@turns, old @turns)
  claim @last_word_at == old @last_word_at and @last_answer_at == old @last_answer_at
  claim @last_word == old @last_word or (old @last_word == :agent_asked and @last_word == :agent)
  claim @has_countdowns_of(old self) and @keeps_answers_of(old self)
  claim identical(@guide, (old @guide).with_move(id, subject, target))
  claim guarding.has_procedures_of(@guide, old @guide)
  claim every key: Key {
    (old @guide).is_left_to(id, subject, key) or @guide.keeps_progress_of(old @guide, key)
  }

  claim every slot: Slot {
    if (old @guide).is_out(slot) and not (old @guide).is_asked_by(id, subject, slot) {
      @guide.is_out(slot)
    }
  }

  answers = copy @guide.answers
  move = @guide.move(id, subject, target) else return
  for edit promise in @promises { promise.go_along(move) }
  if edit @last_copied is some(step) { step.go_along(move) }
  @overruled.forget_gone(answers, @guide.answers)
  @resume()
}

// Whether it has `earlier`'s answers, but for spare numbers, and has overruled just those it
// still has.
spec fn Chat.keeps_answers_of(self, earlier: Chat) -> Bool {
  @guide.keeps_answers_of(earlier.guide)
    and identical(@overruled.replies, earlier.overruled.replies)
    and every slot: Slot {
      has_gone = earlier.guide.answers.has(slot) and not @guide.answers.has(slot)
      @overruled.answers.get(slot)
        == if has_gone { none } else { earlier.overruled.answers.get(slot) }
    }
}
