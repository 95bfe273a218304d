// A procedure is a list of prepared steps, such as those for returning an item.
import json { Json }
import ./answers { Answers, answer_for }
import ./earlier { ProcedureV1 }
import ./subject { Scope, Slot, Subject }
import ./wording { Detail }

// A question has an answer to record, and a step that's sent has a reply for the customer.
pub table Kind | label: Str | is_question: Bool | is_sent: Bool {
  ask          | "Ask"      | true              | true
  look_up      | "Look up"  | true              | false
  task         | "Do"       | false             | false
  say          | "Say"      | false             | true
  promise      | "Promise"  | false             | true
}

pub const max_minutes = 60

pub type Minutes = Int where 1 <= it <= max_minutes, "Promise from 1 to 60 minutes."

// In a promise's wording, this stands for its length, so that the words and the countdown agree.
pub const wait_blank = "[wait]"

pub data Condition { detail: Detail, choice: Text }

pub data Step {
  key id: Int,
  kind: Kind,
  // A question's title is also the name of the detail that it finds out.
  title: Text,
  wording: Text,
  // How a question is put for a later order or item, unless this is blank.
  second_wording: Text = "",
  // A question with no choices takes any text.
  choices: List<Text> = [],
  // Whether its answer is to be guarded, since that points to one customer. An order number does,
  // and a shoe size doesn't.
  is_ticked: Bool = false,
  // How far the answer is shared.
  scope: Scope = :item,
  minutes: Minutes = 2,
  only_if: Condition? = none,
}

pub Step is Json { is_ticked as "is_personal" }

pub type Color = blue | orange | green | pink | violet | teal | gold | slate

pub data Procedure { key id: Int, title: Text, color: Color, steps: List<Step> }

pub Procedure is Json {
  is_saved = true
  version = 2
  fn upgrade(take old: ProcedureV1) -> Procedure { old.upgraded() }
}

// That of its narrowest question.
pub fn Procedure.scope(self) -> Scope {
  scopes = @steps.filter(step => step.kind.is_question).map(question => question.scope)
  if scopes.has(:item) { :item } else if scopes.has(:order) { :order } else { :customer }
}

// Every chat begins with the answer to this.
pub const name_question = Step {
  id: 0,
  kind: :look_up,
  title: "Name",
  wording: "",
  scope: :customer,
}

pub fn Step.detail(self) -> Detail { wording.detail_named(@title) }

pub spec fn Step.is_about(self, detail: Detail) -> Bool {
  @kind.is_question and @detail() == detail
}

// Where the answer goes, when the question is in a procedure for `subject`.
pub fn Step.slot(self, subject: Subject) -> Slot {
  Slot { detail: @detail(), subject: subject.widened(@scope) }
}

pub fn with_wait(text: Str, minutes: Minutes) -> Text {
  text.replace(wait_blank, minutes.with_noun("minute", "minutes"))
}

pub fn Step.full_wording(self) -> Text {
  if @kind == :promise { with_wait(@wording, @minutes) } else { @wording }
}

// The details that a step depends on.
pub fn Step.uses(self) -> List<Detail> {
  claim every piece in wording.pieces(@full_wording()) {
    if piece is :blank(detail) { result.has(detail) }
  }

  claim if @only_if is some(condition) { result.has(condition.detail) }
  claim every detail in result {
    wording.pieces(@full_wording()).has(:blank(detail)) or @only_if?.detail == detail
  }

  var details = wording.blanks(@full_wording())
  if @only_if is some(condition) { details.push(condition.detail) }
  details
}

// Whether the step, in a procedure for `subject`, depends on the answer in `slot`.
pub fn Step.draws_on(self, subject: Subject, slot: Slot) -> Bool {
  slot.subject.covers(subject) and @uses().has(slot.detail)
}

// A step whose condition has no answer yet may still be needed.
pub fn Step.is_ruled_out(self, subject: Subject, answers: Answers) -> Bool {
  @only_if is some(condition)
    and answer_for(answers, subject, condition.detail) is some(answer)
    and answer != condition.choice
}

// A question, and the subject of the procedure that put it.
pub data Question { step: Step, subject: Subject }

pub fn Question.slot(self) -> Slot { @step.slot(@subject) }

pub fn Question.ticked(take self) -> Question {
  Question { ..self, step: Step { ..@step, is_ticked: true } }
}

pub fn Question.draws_on(self, slot: Slot) -> Bool { @step.draws_on(@subject, slot) }
