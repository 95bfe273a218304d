// What the page saved while a chat had just one order and one item, and how that's read today.
import json { Json }
import ./practice { Message, Scene }
import ./prepared
import ./procedure { Color, Procedure, Question, Step }
import ./promise { Promise, Topic }
import ./records { Record, SavedRecord }
import ./review
import ./subject { Scope, Slot, first_item, first_slot, usual_scope }
import ./turns { Time }
import ./weave { Key }
import ./wording { Detail }

fn with_usual_scope(step: Step) -> Step { Step { ..step, scope: usual_scope(step.detail()) } }

pub data ProcedureV1 { key id: Int, title: Text, color: Color, steps: List<Step> }

pub ProcedureV1 is Json

// Item's second wording needs the order number, which one of the agent's own procedures may lack.
fn usual_second_wording(step: Step, before: [Step]) -> Text {
  match step.detail() {
    _ if step.kind != :ask => ""
    "order number" => prepared.other_order
    "item" if review.known_details(step, before).has("order number") => prepared.other_item
    else => ""
  }
}

pub fn ProcedureV1.upgraded(self) -> Procedure {
  steps = List.filled_by(@steps.size, at => Step {
    ..with_usual_scope(@steps[at]),
    second_wording: usual_second_wording(@steps[at], @steps[..at]),
  })

  Procedure { id: @id, title: @title, color: @color, steps }
}

type KeyV1 = question(Detail) | step(procedure: Int, step: Int)

data RecordV1 { used: Map<Detail, Text>, is_awaiting: Bool }

pub type GuideV1 {
  pub readonly procedures: List<Procedure> = [],
  pub readonly answers: Map<Detail, Text> = Map(),
  questions: Map<Detail, Step> = Map(),
  records: Map<KeyV1, RecordV1> = Map(),
}
  claim every detail, _ in @answers { @records.has(:question(detail)) }
  claim every detail, _ in @answers { @questions.has(detail) }
  claim every detail, question in @questions { question.detail() == detail }

pub GuideV1 is Json

pub fn by_slot<T: Copy + Owned>(by_detail: Map<Detail, T>) -> Map<Slot, T> {
  claim every detail, _ in by_detail { result.has(first_slot(detail)) }
  claim every slot, _ in result {
    by_detail.has(slot.detail) and slot == first_slot(slot.detail)
  }

  var found = Map<Slot, T>()
  for detail, value in by_detail { found[first_slot(detail)] = value }
  found
}

// Those of its procedures' questions, and of any that was put before its procedure was removed.
pub fn GuideV1.scopes(self) -> Map<Detail, Scope> {
  var scopes = Map<Detail, Scope>()
  for step in @procedures.flat_map(procedure => procedure.steps) {
    if step.kind.is_question { scopes[step.detail()] = step.scope }
  }

  for key, _ in @records {
    if key is :question(detail) { scopes[detail] = usual_scope(detail) }
  }

  scopes
}

pub fn GuideV1.questions_by_slot(self) -> Map<Slot, Question> {
  claim every detail, _ in @answers { result.has(first_slot(detail)) }
  claim every slot, question in result { question.slot() == slot }

  var found = Map<Slot, Question>()
  for detail, step in @questions {
    found[first_slot(detail)] = Question {
      step: with_usual_scope(step),
      subject: :item(first_item),
    }
  }

  found
}

fn KeyV1.upgraded(self) -> Key {
  match self {
    :question(detail) => :question(first_slot(detail))
    :step(procedure, step) => :step(procedure, step, first_item)
  }
}

pub fn GuideV1.records_by_key(self) -> Map<Key, Record> {
  claim every detail, _ in @answers { result.has(:question(first_slot(detail))) }

  var found = Map<Key, Record>()
  for key, record in @records {
    found[key.upgraded()] =
      SavedRecord { used: by_slot(record.used), is_awaiting: record.is_awaiting }.record()
  }

  found
}

pub data OverruledV1 { answers: Map<Detail, List<Int>> = Map(), replies: Map<Text, Text> = Map() }

pub OverruledV1 is Json

pub data PromiseV1 { topic: Text?, made: Time, due: Time, kept: Time? = none }

pub PromiseV1 is Json

pub fn PromiseV1.upgraded(self) -> Promise {
  topic = @topic.map(title => Topic { title, subject: :item(first_item) })
  Promise { topic, made: @made, due: @due, kept: @kept }
}

pub data SceneV1 {
  customer: Size,
  messages: List<Message> = [],
  told: Set<Detail> = Set(),
  has_noticed_slip: Bool = false,
}

pub SceneV1 is Json

pub fn SceneV1.upgraded(self) -> Scene {
  told = Set.of(@told.map(first_slot))
  Scene { customer: @customer, messages: @messages, told, has_noticed_slip: @has_noticed_slip }
}
