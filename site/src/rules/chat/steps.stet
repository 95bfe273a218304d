// Which step is next, and what doing one means for the turn and the promises.
part of chat

pub fn Chat.entry(self, key: Key) -> Entry? {
  claim if result is some(entry) {
    entry.row.key == key and entry.stage == @guide.stage(entry.row) and @guide.rows().has(entry.row)
  }

  plan(@guide).first_where(it => it.row.key == key)
}

// The question for `slot`, whether it's in the guide now or was answered earlier.
pub fn Chat.question(self, slot: Slot) -> Question? {
  claim if result is some(question) { question.slot() == slot }

  if @entry(:question(slot)) is some(entry) { return entry.row.question() }
  @guide.questions.get(slot)
}

// Work that the customer has been promised comes first, and then the guide's own order. After an
// answer, that passes over a question that's still out if there's a step to do.
pub fn Chat.next_step(self) -> Entry? {
  claim if @has_fresh_answer and @has_work() { result is some(entry) and entry.is_actionable() }

  entries = plan(@guide)
  entries.first_where(entry => entry.is_actionable() and @is_promised(entry.row))
    else entries.first_where(entry => entry.is_actionable() and @has_fresh_answer)
    else entries.first_where(entry => entry.stage != :done)
}

pub fn Chat.steps_reopened(self) -> Int { plan(@guide).count(entry => entry.is_open_again()) }

fn Chat.carry_out(edit self, key: Key, now: Time) {
  spec done = (old self).step_done_by(:carry_out(key))
  claim @id == old @id and identical(@turns, old @turns) and @last_answer_at == old @last_answer_at
  claim if done is none { identical(self, old self) }
  claim identical(@guide.answers, old @guide.answers)
    and identical(@guide.questions, old @guide.questions)
  claim @guide.keeps_other_records_of(old @guide, key)
  claim if done is some(row) { @guide.is_noted(old @guide, key, row.step, row.subject) }

  claim if done is some(row) and row.step.kind == :promise {
    @has_just_promised(row.step.minutes, now)
  }

  claim if done is some(row) and not row.step.kind.is_sent { identical(@promises, old @promises) }
  claim @last_word
    == if done is some(row) and row.step.kind.is_sent { :agent } else { old @last_word }
  claim if done is some(row) and row.step.kind == :ask {
    row.key is :question(slot) and @guide.is_out(slot)
  }

  claim every slot: Slot {
    if (old @guide).is_unanswered(:question(slot)) { @guide.is_unanswered(:question(slot)) }
  }

  claim every slot: Slot {
    if (old @guide).is_out(slot) { @guide.is_out(slot) }
  }

  // A reply leaves alone the promise of any copy of a procedure that it isn't a step of.
  claim every at, promise in old @promises {
    if done is some(row)
        and promise.topic is some(topic)
        and not (old self).is_step_of(row, topic) {
      at < @promises.size and @promises[at] == promise
    }
  }

  entry = @entry(key) else return
  step = entry.row.step
  prove if step.kind == :ask { key is :question(slot) and @guide.wants(slot) } by {
    @guide.a_question_shown_is_wanted(entry.row)
  }

  if not entry.is_ready or not @guide.carry_out(entry.row) or not step.kind.is_sent { return }

  // A reply keeps the promises of its own copies of procedures, and the one about the whole chat.
  topics = @topics(entry.row)
  for topic in topics { @keep_promises(topic, now) }
  @keep_promises(none, now)
  @speak(:agent, now)
  if step.kind == :promise { @promise(topics.first(), step.minutes, now) }
}

// Repeating a question makes her the last to write. A wait that has begun already goes on, so the
// time of the last word stays.
fn Chat.copy_again(edit self, key: Key) {
  entry = @entry(key) else return
  @guide.copy_again(entry.row)
  if entry.stage == :awaiting and @last_word != :agent_asked { @last_word = :agent }
}

fn Chat.let_stand(edit self, key: Key) {
  entry = @entry(key) else return
  if entry.stage == :reopened and entry.is_ready { @guide.let_stand(entry.row) }
}

fn Chat.answer(edit self, slot: Slot, text: Str, now: Time) {
  spec is_heard = (old self).is_answered_by(:answer(slot, text))
  spec is_told = is_heard or (old self).is_first_told_by(:answer(slot, text))
  claim @id == old @id and identical(@turns, old @turns) and identical(@promises, old @promises)
  claim identical(
    @guide,
    if (old self).question(slot) is some(asked) {
      (old @guide).with_answer(asked, text)
    } else {
      old @guide
    },
  )
  claim @last_answer_at == if is_told { now } else { old @last_answer_at }
  claim if is_told { @has_fresh_answer }
  claim @last_word_at
    == if is_heard and @turns.party == :customer { now } else { old @last_word_at }
  claim if is_heard {
    @last_word == :customer_answered
  } else {
    @last_word == old @last_word or (old @last_word == :agent_asked and @last_word == :agent)
  }

  claim every other: Slot {
    is_untouched =
      (old @guide.answers).get(slot) == text or not (old @guide).depends_on(other, slot)
    if (old @guide).is_out(other) and other != slot and is_untouched { @guide.is_out(other) }
  }

  question = @question(slot) else return
  stage = @entry(:question(slot))?.stage
  was_put = stage is not none and @guide.is_unanswered(:question(slot))
  is_first_answer = question.step.kind == :ask and stage == :to_do
  was_asked_by_hand = is_first_answer and @last_word == :agent_asked
  reopened_before = @steps_reopened()
  if @guide.answers.get(slot) != text { @overruled.forget(slot) }
  @guide.answer(question, text)

  if stage is not (none | some(:done)) { @has_fresh_answer = true }
  if was_put or is_first_answer { @last_answer_at = now }
  if was_put or was_asked_by_hand {
    @hear_answer(now)
  } else if @steps_reopened() > reopened_before {
    @resume()
  }
}
