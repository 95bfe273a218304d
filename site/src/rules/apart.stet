// A step for one order or item never uses an answer that was given for another, and isn't reopened
// by one. The page calls nothing here.
import ./answers
import ./guide { Guide }
import ./procedure { Question }
import ./subject { Subject }
import ./weave { Row }
import ./wording

// Whether the two are of different orders, or are different items.
spec fn are_apart(a: Subject, b: Subject) -> Bool {
  match (a, b) {
    (:item(first), :item(second)) => first != second
    (:order(first), :order(second)) => first != second
    (:order(order), :item(item)) | (:item(item), :order(order)) => order != item.order
    else => false
  }
}

// Each blank is filled with that very detail, and never with another order's or item's.
pub proof fn a_step_has_its_own_answers(guide: Guide, row: Row, text: Text, at: Size) {
  spec parts = wording.fill(text, guide.answers_for(row.subject))

  require guide.rows().has(row) and at < parts.size

  claim if parts[at] is :answer(filled) {
    any slot, answer in guide.answers {
      answer == filled
        and wording.pieces(text)[at] == :blank(slot.detail)
        and not are_apart(slot.subject, row.about())
    }
  }

  prove row.about().covers(row.subject)
  prove if wording.pieces(text)[at] is :blank(detail) and parts[at] is :answer(filled) {
    answers.slot_for(guide.answers, row.subject, detail) is some(slot)
      and guide.answers.get(slot) == filled
  }
}

// A question is shared only by procedures for what it's about.
pub proof fn a_question_is_shared_no_further(guide: Guide, row: Row, thread: Size) {
  require guide.rows().has(row) and row.step.kind.is_question and row.threads.has(thread)
  claim thread < guide.assignments.size
    and not are_apart(row.about(), guide.assignments[thread].subject)

  prove any strand in weave.strands(guide.threads()) {
    strand.key == row.key
      and strand.thread == thread
      and strand.subject == guide.assignments[thread].subject
  }
}

// Another order's or item's answer doesn't rule a step in or out, or reopen it once it's done.
// Doing a step keeps the answers that it had used, and adds none that's another's. That it had used
// none of those before is tested, in apart.tests.
pub proof fn a_correction_stays_apart(before: Guide, row: Row, question: Question, text: Text) {
  spec done = before.with_done(row)

  require before.stage(row) is :to_do | :reopened
    and row.key is :step(_, _, _)
    and not row.step.kind.is_question
  require are_apart(question.slot().subject, row.subject)
  require not before.has_used_slot(row.key, question.slot())

  claim not done.has_used_slot(row.key, question.slot())
  claim done.with_answer(question, text).stage(row) == done.stage(row)
}
