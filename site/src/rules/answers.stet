// Which of a chat's answers a step for one order or item can see.
import ./subject { Slot, Subject }
import ./wording { Detail }

pub type Answers = Map<Slot, Text>

// An item has its own answers, its order's and the customer's.
pub fn slot_for(answers: Answers, subject: Subject, detail: Detail) -> Slot? {
  claim if result is some(slot) {
    slot.detail == detail and slot.subject.covers(subject) and answers.has(slot)
  }

  claim every slot, _ in answers {
    if slot.detail == detail and slot.subject.covers(subject) { result is not none }
  }

  own = Slot { detail, subject }
  if answers.has(own) { return own }
  of_order = Slot { detail, subject: subject.widened(:order) }
  if answers.has(of_order) { return of_order }
  of_customer = Slot { detail, subject: :customer }
  if answers.has(of_customer) { of_customer } else { none }
}

pub fn answer_for(answers: Answers, subject: Subject, detail: Detail) -> Text? {
  answers.get(try slot_for(answers, subject, detail))
}

// All that a wording for `subject` can be filled with.
pub fn seen_by(answers: Answers, subject: Subject) -> Map<Detail, Text> {
  claim every detail: Detail { result.get(detail) == answer_for(answers, subject, detail) }

  var seen = Map<Detail, Text>()
  for slot, _ in answers {
    if answer_for(answers, subject, slot.detail) is some(text) { seen[slot.detail] = text }
  }

  seen
}
