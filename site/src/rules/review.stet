// Finds the mistakes in a procedure that would leave an agent stuck in the middle of a chat.
import ./phrases { quoted }
import ./procedure { Procedure, Step, name_question, wait_blank }
import ./wording { Detail }

// `step` is a step's id, or none for a problem with the whole procedure.
pub data Problem { step: Int?, message: Text }

// `others` are the procedures that this one may be woven with.
pub fn problems(procedure: Procedure, others: [Procedure]) -> List<Problem> {
  var found = List<Problem>()
  if whole_problem(procedure, others) is some(message) {
    found.push(Problem { step: none, message })
  }

  for at, step in procedure.steps {
    if step_problem(step, procedure.steps[..at], others) is some(message) {
      found.push(Problem { step: step.id, message })
    }
  }

  found
}

// The details that are sure to have been answered by the time that `step` is reached.
pub fn known_details(step: Step, before: [Step]) -> List<Detail> {
  asked =
    before.filter(it => it.kind.is_question and (it.only_if is none or it.only_if == step.only_if))
  [name_question.detail()] + asked.map(question => question.detail())
}

// The questions whose answers a later step can depend on.
pub fn forks(before: [Step]) -> List<Step> {
  before.filter(it => it.kind.is_question and it.only_if is none and not it.choices.is_empty())
}

fn whole_problem(procedure: Procedure, others: [Procedure]) -> Text? {
  name = wording.detail_named(procedure.title)
  if name.is_empty() { return "Give the procedure a title." }
  if others.any(other => wording.detail_named(other.title) == name) {
    return "Another procedure has this title."
  }

  if procedure.steps.is_empty() { return "Add at least one step." }
  none
}

fn step_problem(step: Step, before: [Step], others: [Procedure]) -> Text? {
  if step.detail().is_empty() { return "Give this step a name." }
  if step.wording.is_blank() { return "Write this step's wording." }
  if step.kind == :promise and not step.wording.contains(wait_blank) {
    return "Put {wait_blank} in the wording, so that it says the same as the countdown."
  }

  if step.only_if is some(condition)
      and not forks(before)
        .any(it => it.detail() == condition.detail and it.choices.has(condition.choice)) {
    return "No earlier step offers “{condition.choice}” for {condition.detail}."
  }

  known = known_details(step, before)
  blanks = wording.blanks(step.full_wording()) + wording.blanks(step.second_wording)
  if blanks.first_where(it => not known.has(it)) is some(blank) {
    return "No earlier step is sure to have found out [{blank}]."
  }

  if step.kind.is_question { question_problem(step, before, others) } else { none }
}

fn question_problem(step: Step, before: [Step], others: [Procedure]) -> Text? {
  detail = step.detail()
  if detail.has('[') or detail.has(']') { return "A detail's name can't have brackets in it." }
  if detail == name_question.detail() or "[{detail}]" == wait_blank {
    return "The page fills in [{detail}] by itself, so choose another name."
  }

  if before.any(it => is_about(it, detail)) { return "An earlier step already finds this out." }
  if step.choices.size == 1 { return "Offer at least two choices, or none." }

  // One answer has to serve every procedure that shares the question.
  for other in others {
    if other.steps.any(it => is_about(it, detail) and it.kind != step.kind) {
      return "“{other.title}” finds this out in another way. Match it, or choose another name."
    }
  }

  // The others are given this step's choices, so it has to offer each that they depend on.
  stranded = others.filter_map(other => {
    lost = other.steps
      .filter_map(it => it.only_if)
      .filter(it => it.detail == detail and not step.choices.has(it.choice))
      .map(it => it.choice)
    if lost.is_empty() {
      none
    } else {
      "“{other.title}” has a step that depends on {quoted(lost)}."
    }
  })

  if stranded.is_empty() {
    none
  } else {
    "{stranded.join(" ")} Change that first, or keep the choice."
  }
}

pub fn is_about(step: Step, detail: Detail) -> Bool {
  step.kind.is_question and step.detail() == detail
}
