// Adding a procedure to a guide, and removing one.
part of guide

fn Guide.has(self, assignment: Assignment) -> Bool {
  @assignments.any(it => it.repeats(assignment))
}

// The procedure, with each question about what it was when this chat first had it.
pub fn Guide.adopted(self, procedure: Procedure) -> Procedure {
  claim every step in result.steps {
    if step.kind.is_question and @scopes.get(step.detail()) is some(scope) { step.scope == scope }
  }

  steps = procedure.steps.map(step => if step.kind.is_question {
    Step { ..step, scope: @scopes.get(step.detail()) else step.scope }
  } else {
    step
  })

  Procedure { ..procedure, steps }
}

// Each order or item that the procedure could still be added for, or just the customer.
pub fn Guide.openings(self, procedure: Procedure) -> List<Subject> {
  own = @adopted(procedure)
  copies = @orders.items.sorted_by(item => item.order).map(item => assignment_for(own, item: item))
  Set.of(copies.filter(it => not @has(it)).map(it => it.subject)).map(subject => subject)
}

// Every way in which one of the procedures could be added, short of a new order or item.
pub fn Guide.offers(self, procedures: [Procedure]) -> List<Assignment> {
  procedures.flat_map(procedure => @openings(procedure)
    .map(subject => Assignment { procedure, subject }))
}

// The guide keeps its own copy, so editing a procedure doesn't disturb a chat that's under way.
pub fn Guide.assign(edit self, procedure: Procedure, target: Target) {
  claim identical(self, Guide {
    ..old self,
    assignments: @assignments,
    scopes: @scopes,
    orders: @orders,
  })

  claim every slot: Slot {
    if (old self).is_out(slot) { @is_out(slot) }
  }

  // At most one copy is added, and never beside one that does the same work.
  claim @assignments == old @assignments
    or (@assignments.last() is some(added)
      and @assignments == old @assignments + [added]
      and added.procedure == (old self).adopted(procedure)
      and (old @assignments).all(
        it => it.procedure.id != procedure.id or not it.subject.overlaps(added.subject)
      ))

  // The chat keeps what it first had for a question.
  claim every detail, scope in old @scopes { @scopes.get(detail) == scope }
  claim @assignments == old @assignments or every step in procedure.steps {
    if step.kind.is_question { @scopes.has(step.detail()) }
  }

  item = @orders.item_for(target) else return
  added = assignment_for(@adopted(procedure), item: item)
  if not @has(added) {
    for step in added.procedure.steps {
      if step.kind.is_question { @scopes[step.detail()] = step.scope }
    }

    @assignments.push(added)
  }

  @orders.keep_only(@subjects_in_use())
}

// What was asked and done is remembered, in case the procedure is assigned again.
pub fn Guide.drop(edit self, id: Int, subject: Subject) {
  claim @keeps_answers_of(old self)
  claim every key: Key { @keeps_progress_of(old self, key) }

  // It ends no answer's guard, and begins none but that of a number that stands for another.
  claim every slot, _ in old @answers {
    if (old self).is_ticked(slot) { guarding.is_still_guarded(self, old self, slot) }
  }

  claim every slot, _ in @answers {
    if @is_ticked(slot) {
      (old self).is_ticked(slot) or not @has_every_answer_of(old self)
    }
  }

  claim if @has_every_answer_of(old self) {
    identical(self, Guide {
      ..old self,
      assignments: @assignments,
      orders: @orders,
      questions: @questions,
    })
  }

  claim @assignments
    == (old @assignments).filter(it => it.procedure.id != id or it.subject != subject)
  claim every slot: Slot {
    if (old self).is_out(slot) and not (old self).is_asked_by(id, subject, slot) { @is_out(slot) }
  }

  @tick_guarded()
  @assignments.retain(it => it.procedure.id != id or it.subject != subject)
  @clear_away()
}
