// Which questions are ticked, and so which answers are guarded.
part of guide

// Whether the answer's question is ticked, in any of this chat's procedures or as it's kept with
// the answer. This is the rule that `is_guarded` is proved against.
pub spec fn Guide.is_ticked(self, slot: Slot) -> Bool {
  (@questions.get(slot) is some(question) and question.step.is_ticked)
    or any assignment in @assignments {
      any step in assignment.procedure.steps { step.is_about(slot.detail) and step.is_ticked }
    }
}

pub fn Guide.is_guarded(self, slot: Slot) -> Bool {
  claim result == @is_ticked(slot)

  (@questions.get(slot)?.step.is_ticked else false) or @assignments.any(assignment => {
    assignment.procedure.steps.any(
      it => it.is_ticked and it.kind.is_question and it.detail() == slot.detail
    )
  })
}

// Ticks the question of each guarded answer, so that it no longer needs a procedure's tick.
fn Guide.tick_guarded(edit self) {
  claim identical(self, Guide { ..old self, questions: @questions })
  claim every slot: Slot {
    @questions.get(slot) == (old @questions).get(slot).map(it => {
      if (old self).is_ticked(slot) { it.ticked() } else { it }
    })
  }

  var questions = @questions
  for slot, edit question in questions {
    if @is_guarded(slot) { question = question.ticked() }
  }

  @questions = questions
}

// The question as it's kept with its answer. A correction passes the guard on.
pub fn Guide.with_earlier_tick(self, question: Question) -> Question {
  claim result.slot() == question.slot()

  was_ticked = @questions.get(question.slot())?.step.is_ticked else false
  if was_ticked { question.ticked() } else { question }
}
