// Correcting an answer reopens every step that used it. These lemmas follow that through a chat's
// events, however many come between the step and the correction. The page calls nothing here.
import ./chat { Chat, Event }
import ./guide { Guide }
import ./procedure { Question }
import ./subject { Slot }
import ./turns { Time }
import ./weave { Key, Row }

// The rule at its shortest: do a step, correct any answer that it used, and it's open again. This
// is about any row of any guide, and the lemmas below are about the steps that a chat lists.
pub proof fn a_correction_reopens(before: Guide, row: Row, question: Question, text: Text) {
  require before.stage(row) is :to_do | :reopened and row.step.kind != :look_up
  require row.key != :question(question.slot()) and row.step.draws_on(row.subject, question.slot())
  require before.answers.get(question.slot()) is some(was) and was != text
  claim before.with_done(row).with_answer(question, text).stage(row) is :reopened | :obsolete
}

// Only entering an answer changes one, and it's kept with its question, which says if it's guarded.
// A move or a removal can take away an order's number, but only if another order still has it.
pub proof fn an_answer_is_kept(before: Chat, slot: Slot, event: Event, now: Time) {
  claim if before.after(event, now) returns chat {
    if event is :answer(entered, text)
        and entered == slot
        and before.question(slot) is some(question) {
      chat.guide.answers.get(slot) == text
        and chat.guide.questions.get(slot) == before.guide.with_earlier_tick(question)
    } else if event is :drop(_, _) | :move(_, _, _) {
      chat.guide.keeps_answers_of(before.guide)
    } else {
      chat.guide.answers.get(slot) == before.guide.answers.get(slot)
        and chat.guide.questions.get(slot) == before.guide.questions.get(slot)
    }
  }
}

// A step remembers each answer that it's done with.
pub proof fn a_step_notes_its_answers(before: Chat, key: Key, slot: Slot, text: Text, now: Time) {
  require before.step_done_by(:carry_out(key)) is some(row) and row.step.draws_on(row.subject, slot)
  require before.guide.answers.get(slot) == text
  claim if before.after(:carry_out(key), now) returns chat {
    chat.guide.has_used_text(key, slot, text)
  }
}

// So does one that's copied again, in whichever wording it has by then.
pub proof fn a_copy_notes_its_answers(before: Chat, key: Key, slot: Slot, now: Time) {
  require before.entry(key) is some(entry)
    and entry.stage is :done | :awaiting
    and entry.row.step.draws_on(entry.row.subject, slot)
  require before.guide.answers.has(slot)
  claim if before.after(:copy_again(key), now) returns chat { chat.guide.has_used_slot(key, slot) }
}

// A question that isn't put can be answered before the details that it uses are. Whichever came
// first, it isn't left done once one of them is corrected.
pub proof fn no_answer_outlives_a_correction(
  before: Chat,
  row: Row,
  slot: Slot,
  text: Text,
  now: Time,
) {
  require before.guide.stage(row) == :done and row.key != :question(slot)
  require not before.guide.was_put(row.key)
  require row.key is :question(answered)
    and before.guide.questions.get(answered) is some(question)
    and question.draws_on(slot)
  require before.guide.answers.get(slot) is some(was) and was != text
  claim if before.after(:answer(slot, text), now) returns chat {
    chat.guide.stage(row) is :reopened | :obsolete
  }
}

pub spec fn is_about_step(before: Chat, event: Event, key: Key) -> Bool {
  match event {
    :move(id, subject, _) => before.guide.is_left_to(id, subject, key)
    :carry_out(other) | :let_stand(other) | :take_back(other) => other == key
    :answer(slot, _) => key == :question(slot)
    else => false
  }
}

// It goes on remembering until the agent deals with that very step, or moves its procedure, or the
// answer goes with its order. It's open for as long as the answer is another.
pub proof fn a_step_never_forgets(
  before: Chat,
  row: Row,
  slot: Slot,
  was: Text,
  event: Event,
  now: Time,
) {
  require before.guide.has_used_text(row.key, slot, was)
    and not is_about_step(before, event, row.key)
  claim if before.after(event, now) returns chat {
    (before.guide.answers.has(slot) and not chat.guide.answers.has(slot))
      or (chat.guide.has_used_text(row.key, slot, was)
        and (chat.guide.answers.get(slot) == was or chat.guide.stage(row) is :reopened | :obsolete))
  }
}

// Doing a step again, answering it or letting it stand never makes it forget an answer that's
// known.
pub proof fn an_earlier_wording_still_counts(
  before: Chat,
  key: Key,
  slot: Slot,
  event: Event,
  now: Time,
) {
  require before.guide.has_used_slot(key, slot) and before.guide.answers.has(slot)
  require event is :carry_out(_) | :copy_again(_) | :let_stand(_) | :answer(_, _)
  claim if before.after(event, now) returns chat { chat.guide.has_used_slot(key, slot) }
}
