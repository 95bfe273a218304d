// Correcting an answer reopens every step that used it. These lemmas follow that through a chat's
// events, however many come between the step and the correction. The page calls nothing here.
import ./chat { Chat, Event }
import ./turns { Time }
import ./weave { Key, Row }
import ./wording { Detail }

// Only entering an answer changes one, and it's kept with its question, which says if it's guarded.
pub proof fn an_answer_is_kept(before: Chat, detail: Detail, event: Event, now: Time) {
  claim if before.after(event, now) returns chat {
    if event is :answer(entered, text)
        and entered == detail
        and before.question(detail) is some(question) {
      chat.guide.answers.get(detail) == text and chat.guide.questions.get(detail) == question
    } else {
      chat.guide.answers.get(detail) == before.guide.answers.get(detail)
        and chat.guide.questions.get(detail) == before.guide.questions.get(detail)
    }
  }
}

// A step remembers each answer that it's done with.
pub proof fn a_step_notes_its_answers(
  before: Chat,
  key: Key,
  detail: Detail,
  text: Text,
  now: Time,
) {
  require before.step_done_by(:carry_out(key)) is some(step) and step.uses().has(detail)
  require before.guide.answers.get(detail) == text
  claim if before.after(:carry_out(key), now) returns chat {
    chat.guide.relied_on(key, detail, text)
  }
}

// A question can be answered before the details that it uses are. Whichever came first, it isn't
// left done once one of them is corrected.
pub proof fn no_answer_outlives_a_correction(
  before: Chat,
  row: Row,
  detail: Detail,
  text: Text,
  now: Time,
) {
  require before.guide.stage(row) == :done and row.key != :question(detail)
  require row.key is :question(answered)
    and before.guide.questions.get(answered) is some(question)
    and question.uses().has(detail)
  require before.guide.answers.get(detail) is some(was) and was != text
  claim if before.after(:answer(detail, text), now) returns chat {
    chat.guide.stage(row) is :reopened | :obsolete
  }
}

spec fn is_about_step(event: Event, key: Key) -> Bool {
  match event {
    :carry_out(other) | :let_stand(other) | :take_back(other) => other == key
    :answer(detail, _) => key == :question(detail)
    else => false
  }
}

// It goes on remembering until the agent deals with that very step, and is open for as long as the
// answer is another.
pub proof fn a_step_never_forgets(
  before: Chat,
  row: Row,
  detail: Detail,
  was: Text,
  event: Event,
  now: Time,
) {
  require before.guide.relied_on(row.key, detail, was) and not is_about_step(event, row.key)
  claim if before.after(event, now) returns chat {
    chat.guide.relied_on(row.key, detail, was)
      and (chat.guide.answers.get(detail) == was or chat.guide.stage(row) is :reopened | :obsolete)
  }
}
