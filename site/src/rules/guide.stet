// One customer's procedures, their answers, and how far each step has got.
import json { Json }
import ./answers { Answers, answer_for, seen_by }
import ./assignment { Assignment, assignment_for }
import ./earlier { GuideV1 }
import ./guarding
import ./left_overs { LeftOverSteps, Move, move_records }
import ./names { are_namesakes, name_slot, squeezed }
import ./orders { Orders, Target }
import ./procedure { Procedure, Question, Step, name_question }
import ./records { Record, add_used, file_answer, is_ahead_of, is_carried, is_outdated }
import ./records { record_of_answer, redirect, used_in_all }
import ./subject { Scope, Slot, Subject }
import ./weave { Key, Row, Strand }
import ./wording { Detail }

// What it lists.
part guide/rows, guide/stages, guide/asking, guide/ticks

// What changes it.
part guide/procedures, guide/moving, guide/spares, guide/steps

// How claims speak of its records.
part guide/memory

pub type Guide {
  pub readonly assignments: List<Assignment> = [],
  pub readonly orders: Orders = Orders(),
  // What each question was about when this chat first had it.
  pub readonly scopes: Map<Detail, Scope> = Map(),
  pub readonly answers: Answers = Map(),
  // The question that each answer was given to. It's ticked if the answer's guard has to outlast a
  // procedure.
  pub readonly questions: Map<Slot, Question> = Map(),
  records: Map<Key, Record> = Map(),
  // The records of a removed copy of a procedure, while one that was moved in has their keys.
  left_over: LeftOverSteps = Map(),
}
  // A question that has an answer never goes back to being one that's still to do.
  claim every slot, _ in @answers { @records.has(:question(slot)) }
  // So a correction is filed in the slot that it corrects, and is guarded as the answer was.
  claim every slot, _ in @answers { @questions.has(slot) }
  claim every slot, question in @questions { question.slot() == slot }

pub Guide is Json {
  version = 2

  fn upgrade(take old: GuideV1) -> Guide {
    Guide {
      assignments: old.procedures.map(procedure => assignment_for(procedure)),
      scopes: old.scopes(),
      answers: earlier.by_slot(old.answers),
      questions: old.questions_by_slot(),
      records: old.records_by_key(),
    }
  }

  left_over as "set_aside"
}

pub fn Guide.new(name: Str) -> Guide {
  var guide = Guide {}
  guide.answer(Question { step: name_question, subject: :customer }, name)
  guide
}

pub fn Guide.name(self) -> Text { @answers.get(name_question.slot(:customer)) else "" }

pub fn Guide.answers_for(self, subject: Subject) -> Map<Detail, Text> { seen_by(@answers, subject) }
