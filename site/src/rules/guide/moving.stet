// Moving a procedure to another order or item.
part of guide

// Everywhere that one of the chat's procedures could be moved to.
pub fn Guide.destinations(self, own: Assignment) -> List<Target> {
  if own.subject == :customer { return [] }
  var targets = @openings(own.procedure).map(subject => Target.existing(subject))
  if own.subject is :item(_) {
    targets += @orders.ids().map(order => Target.new_item(order))
  }

  targets + [:new_order]
}

// There's no move, and nothing changes, if the copy or the target has gone, or the target has that
// procedure already.
pub fn Guide.move(edit self, id: Int, subject: Subject, target: Target) -> Move? {
  claim if result is none { identical(self, old self) }
  claim @keeps_answers_of(old self)
  claim if @has_every_answer_of(old self) { identical(@answers, old @answers) }

  // It keeps its place and its wordings, and never lands beside a copy that does the same work.
  claim if result is some(move) {
    (old @assignments).find_where(it => it.procedure.id == id and it.subject == subject) is some(at)
      and @assignments.size == old @assignments.size
      and move.from == subject
      and move.procedure == (old @assignments)[at].procedure
      and (every other, it in old @assignments {
        @assignments[other] == if other == at { Assignment { ..it, subject: move.to } } else { it }
      })
      and every it in old @assignments { it.procedure.id != id or not it.subject.overlaps(move.to) }
  }

  claim if result is some(move) and target is :existing(place) { place.overlaps(move.to) }

  // What was done in it comes along, and what was done in any other stays.
  claim if @has_every_answer_of(old self) {
    every slot: Slot {
      identical(@records.get(:question(slot)), (old @records).get(:question(slot)))
    }
  }

  claim if result is some(move) and @has_every_answer_of(old self) {
    every step: Int { @has_carried(old self, id, step, subject, move.to) }
  }

  claim every key: Key {
    (old self).is_left_to(id, subject, key) or @keeps_progress_of(old self, key)
  }

  claim every slot: Slot {
    if (old self).is_out(slot) and not (old self).is_asked_by(id, subject, slot) { @is_out(slot) }
  }

  at = try @assignments.find_where(it => it.procedure.id == id and it.subject == subject)
  var orders = @orders
  moved = assignment_for(copy @assignments[at].procedure, item: try orders.item_for(target))
  if @has(moved) { return none }

  move = Move { procedure: moved.procedure, from: subject, to: moved.subject }
  move_records(edit @records, edit @left_over, move)
  (@assignments[at], @orders) = (moved, orders)
  @clear_away()
  move
}

pub fn Guide.with_move(self, id: Int, subject: Subject, target: Target) -> Guide {
  var guide = self
  _ = guide.move(id, subject, target)
  guide
}

// Whether this is a reply or a task of the procedure `id`, and not of another copy than
// `subject`'s.
pub spec fn Guide.is_left_to(self, id: Int, subject: Subject, key: Key) -> Bool {
  key is :step(own, _, item) and own == id and every it in @assignments {
    it.procedure.id != id or it.subject.filed_under() != item or it.subject.overlaps(subject)
  }
}

pub spec fn Guide.has_carried(
  self,
  earlier: Guide,
  id: Int,
  step: Int,
  from: Subject,
  to: Subject,
) -> Bool {
  (a, b) = (from.filed_under(), to.filed_under())
  is_carried(earlier.records.get(:step(id, step, a)), @records.get(:step(id, step, b)), a, b)
}
