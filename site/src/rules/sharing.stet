// Keeps the procedures that share a question agreed on its choices, its tick and its scope.
import ./procedure { Procedure, Step }
import ./review { is_about }

// A question that a draft has changed, and the titles of the other procedures that have it.
pub data SharedChange { was: Step, now: Step, procedures: List<Text> }

// Each procedure may list the choices in its own order.
fn agree(a: Step, b: Step) -> Bool {
  a.is_ticked == b.is_ticked and a.scope == b.scope and a.choices.sorted() == b.choices.sorted()
}

pub spec fn all_agree(procedures: [Procedure]) -> Bool {
  every first in procedures {
    every second in procedures {
      every a in first.steps {
        every b in second.steps {
          if a.kind.is_question and b.is_about(a.detail()) {
            a.is_ticked == b.is_ticked
              and a.scope == b.scope
              and a.choices.sorted() == b.choices.sorted()
          }
        }
      }
    }
  }
}

// Whether nothing but the steps' choices, ticks and scopes is different.
pub spec fn is_worded_as(procedure: Procedure, earlier: Procedure) -> Bool {
  procedure == Procedure { ..earlier, steps: procedure.steps }
    and procedure.steps.size == earlier.steps.size
    and every at, step in procedure.steps {
      step == Step {
        ..earlier.steps[at],
        choices: step.choices,
        is_ticked: step.is_ticked,
        scope: step.scope,
      }
    }
}

fn version_in(steps: [Step], question: Step) -> Step? {
  if question.kind.is_question {
    steps.first_where(it => is_about(it, question.detail()))
  } else {
    none
  }
}

pub fn shared_changes(draft: Procedure, others: [Procedure]) -> List<SharedChange> {
  var changes = List<SharedChange>()
  for now in draft.steps {
    versions = others.filter_map(other => version_in(other.steps, now))
    was = versions.first_where(it => not agree(it, now)) else continue
    sharers = others.filter(other => version_in(other.steps, now) is not none)
    changes.push(SharedChange { was, now, procedures: sharers.map(other => other.title) })
  }

  changes
}

// The procedure, with the choices, tick and scope of each question that it shares with `models`.
pub fn following(procedure: Procedure, models: [Step]) -> Procedure {
  Procedure { ..procedure, steps: procedure.steps.map(step => step_following(step, models)) }
}

fn step_following(step: Step, models: [Step]) -> Step {
  if version_in(models, step) is some(model) and not agree(step, model) {
    Step { ..step, choices: model.choices, is_ticked: model.is_ticked, scope: model.scope }
  } else {
    step
  }
}

// A draft that's waiting takes on each change, unless it has changed that question in its own way.
pub fn caught_up(draft: Procedure, changes: [SharedChange]) -> Procedure {
  untouched =
    changes.filter(it => version_in(draft.steps, it.was) is some(own) and agree(own, it.was))
  following(draft, untouched.map(it => it.now))
}
