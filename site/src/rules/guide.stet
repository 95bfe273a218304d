// One customer's procedures, their answers, and how far each step has got.
import json { Json }
import ./answers { Answers, answer_for, seen_by }
import ./assignment { Assignment, assignment_for }
import ./earlier { GuideV1 }
import ./guarding
import ./names { are_namesakes, name_slot, squeezed }
import ./orders { Orders, Target }
import ./procedure { Procedure, Question, Step, name_question }
import ./records { Progress, Record, add_used, carried, exchange, file_answer, is_ahead_of }
import ./records { is_carried, is_outdated, record_of_answer, redirect, used_in_all }
import ./spares
import ./subject { Item, Scope, Slot, Subject }
import ./weave { Key, Row, Strand }
import ./wording { Detail }

pub type Stage =
  | to_do
  | awaiting  // The question has been asked, and has no answer yet.
  | done
  | reopened  // An answer that it used has been corrected, or its own is no longer a choice.
  | obsolete  // It was done, and then a correction ruled it out, so it has to be taken back.

// `now` is none if the step has been moved to where the detail isn't known yet.
pub data Change { detail: Detail, was: Text, now: Text? }

pub type Guide {
  pub readonly assignments: List<Assignment> = [],
  pub readonly orders: Orders = Orders(),
  // What each question was about when this chat first had it.
  pub readonly scopes: Map<Detail, Scope> = Map(),
  pub readonly answers: Answers = Map(),
  // The question that each answer was given to. It's ticked if the answer's guard has to outlast a
  // procedure.
  pub readonly questions: Map<Slot, Question> = Map(),
  records: Map<Key, Record> = Map(),
  // What a removed copy of a procedure had done for an item, while one that was moved there has its
  // place in `records`.
  set_aside: Map<(Int, Item), Progress> = Map(),
}
  // A question that has an answer never goes back to being one that's still to do.
  claim every slot, _ in @answers { @records.has(:question(slot)) }
  // So a correction is filed in the slot that it corrects, and is guarded as the answer was.
  claim every slot, _ in @answers { @questions.has(slot) }
  claim every slot, question in @questions { question.slot() == slot }

pub Guide is Json {
  version = 2
  fn upgrade(take old: GuideV1) -> Guide {
    Guide {
      assignments: old.procedures.map(procedure => assignment_for(procedure)),
      scopes: old.scopes(),
      answers: earlier.by_slot(old.answers),
      questions: old.questions_by_slot(),
      records: old.records_by_key(),
    }
  }
}

pub fn Guide.new(name: Str) -> Guide {
  var guide = Guide {}
  guide.answer(Question { step: name_question, subject: :customer }, name)
  guide
}

pub fn Guide.name(self) -> Text { @answers.get(name_question.slot(:customer)) else "" }

pub fn Guide.answers_for(self, subject: Subject) -> Map<Detail, Text> { seen_by(@answers, subject) }

fn Guide.has(self, assignment: Assignment) -> Bool {
  @assignments.any(it => it.repeats(assignment))
}

// Whether the answer's question is ticked, in any of this chat's procedures or as it's kept with
// the answer. This is the rule that `is_guarded` is proved against.
pub spec fn Guide.is_ticked(self, slot: Slot) -> Bool {
  (@questions.get(slot) is some(question) and question.step.is_ticked)
    or any assignment in @assignments {
      any step in assignment.procedure.steps { step.is_about(slot.detail) and step.is_ticked }
    }
}

pub fn Guide.is_guarded(self, slot: Slot) -> Bool {
  claim result == @is_ticked(slot)

  (@questions.get(slot)?.step.is_ticked else false) or @assignments.any(assignment => {
    assignment.procedure.steps.any(
      it => it.is_ticked and it.kind.is_question and it.detail() == slot.detail
    )
  })
}

// Ticks the question of each guarded answer, so that it no longer needs a procedure's tick.
fn Guide.tick_guarded(edit self) {
  claim identical(self, Guide { ..old self, questions: @questions })
  claim every slot: Slot {
    @questions.get(slot) == (old @questions).get(slot).map(it => {
      if (old self).is_ticked(slot) { it.ticked() } else { it }
    })
  }

  var questions = @questions
  for slot, edit question in questions {
    if @is_guarded(slot) { question = question.ticked() }
  }

  @questions = questions
}

// The procedure, with each question about what it was when this chat first had it.
pub fn Guide.adopted(self, procedure: Procedure) -> Procedure {
  claim every step in result.steps {
    if step.kind.is_question and @scopes.get(step.detail()) is some(scope) { step.scope == scope }
  }

  steps = procedure.steps.map(step => if step.kind.is_question {
    Step { ..step, scope: @scopes.get(step.detail()) else step.scope }
  } else {
    step
  })

  Procedure { ..procedure, steps }
}

// Each order or item that the procedure could still be added for, or just the customer.
pub fn Guide.openings(self, procedure: Procedure) -> List<Subject> {
  own = @adopted(procedure)
  copies = @orders.items.sorted_by(item => item.order).map(item => assignment_for(own, item: item))
  Set.of(copies.filter(it => not @has(it)).map(it => it.subject)).map(subject => subject)
}

// Every way in which one of the procedures could be added, short of a new order or item.
pub fn Guide.offers(self, procedures: [Procedure]) -> List<Assignment> {
  procedures.flat_map(procedure => @openings(procedure)
    .map(subject => Assignment { procedure, subject }))
}

// The guide keeps its own copy, so editing a procedure doesn't disturb a chat that's under way.
pub fn Guide.assign(edit self, procedure: Procedure, target: Target) {
  claim identical(self, Guide {
    ..old self,
    assignments: @assignments,
    scopes: @scopes,
    orders: @orders,
  })

  claim every slot: Slot {
    if (old self).is_out(slot) { @is_out(slot) }
  }

  // At most one copy is added, and never beside one that does the same work.
  claim @assignments == old @assignments
    or (@assignments.last() is some(added)
      and @assignments == old @assignments + [added]
      and added.procedure == (old self).adopted(procedure)
      and (old @assignments).all(
        it => it.procedure.id != procedure.id or not it.subject.overlaps(added.subject)
      ))

  // The chat keeps what it first had for a question.
  claim every detail, scope in old @scopes { @scopes.get(detail) == scope }
  claim @assignments == old @assignments or every step in procedure.steps {
    if step.kind.is_question { @scopes.has(step.detail()) }
  }

  item = @orders.item_for(target) else return
  added = assignment_for(@adopted(procedure), item: item)
  if not @has(added) {
    for step in added.procedure.steps {
      if step.kind.is_question { @scopes[step.detail()] = step.scope }
    }

    @assignments.push(added)
  }

  @orders.keep_only(@subjects_in_use())
}

// What was asked and done is remembered, in case the procedure is assigned again.
pub fn Guide.drop(edit self, id: Int, subject: Subject) {
  claim spares.keeps_answers_of(self, old self)
  claim every key: Key { @remembers_still(old self, key) }

  // It ends no answer's guard, and begins none but that of a number that stands for another.
  claim every slot, _ in old @answers {
    if (old self).is_ticked(slot) { guarding.is_still_guarded(self, old self, slot) }
  }

  claim every slot, _ in @answers {
    if @is_ticked(slot) {
      (old self).is_ticked(slot) or not @has_every_answer_of(old self)
    }
  }

  claim if @has_every_answer_of(old self) {
    identical(self, Guide {
      ..old self,
      assignments: @assignments,
      orders: @orders,
      questions: @questions,
    })
  }

  claim @assignments
    == (old @assignments).filter(it => it.procedure.id != id or it.subject != subject)
  claim every slot: Slot {
    if (old self).is_out(slot) and not (old self).is_asked_by(id, subject, slot) { @is_out(slot) }
  }

  @tick_guarded()
  @assignments.retain(it => it.procedure.id != id or it.subject != subject)
  @clear_away()
}

// Everywhere that one of the chat's procedures could be moved to.
pub fn Guide.destinations(self, own: Assignment) -> List<Target> {
  if own.subject == :customer { return [] }
  var targets = @openings(own.procedure).map(subject => Target.existing(subject))
  if own.subject is :item(_) {
    targets += @orders.ids().map(order => Target.new_item(order))
  }

  targets + [:new_order]
}

// Returns the copy in its new place. There's none, and nothing changes, if it or the target has
// gone, or the target has that procedure already.
pub fn Guide.move(edit self, id: Int, subject: Subject, target: Target) -> Assignment? {
  claim if result is none { identical(self, old self) }
  claim spares.keeps_answers_of(self, old self)
  claim if @has_every_answer_of(old self) { identical(@answers, old @answers) }

  // It keeps its place and its wordings, and never lands beside a copy that does the same work.
  claim if result is some(moved) {
    (old @assignments).find_where(it => it.procedure.id == id and it.subject == subject) is some(at)
      and @assignments.size == old @assignments.size
      and moved.procedure == (old @assignments)[at].procedure
      and (every other, it in old @assignments {
        @assignments[other] == if other == at { moved } else { it }
      })
      and every it in old @assignments {
        it.procedure.id != id or not it.subject.overlaps(moved.subject)
      }
  }

  claim if result is some(moved) and target is :existing(place) { place.overlaps(moved.subject) }

  // What was done in it comes along, and what was done in any other stays.
  claim if @has_every_answer_of(old self) {
    every slot: Slot {
      identical(@records.get(:question(slot)), (old @records).get(:question(slot)))
    }
  }

  claim if result is some(moved) and @has_every_answer_of(old self) {
    every step: Int { @has_carried(old self, id, step, subject, moved.subject) }
  }

  claim every key: Key {
    (old self).is_left_to(id, subject, key) or @remembers_still(old self, key)
  }

  claim every slot: Slot {
    if (old self).is_out(slot) and not (old self).is_asked_by(id, subject, slot) { @is_out(slot) }
  }

  at = try @assignments.find_where(it => it.procedure.id == id and it.subject == subject)
  var orders = @orders
  moved = assignment_for(copy @assignments[at].procedure, item: try orders.item_for(target))
  if @has(moved) { return none }

  (from, to) = (subject.filed_under(), moved.subject.filed_under())
  progress = exchange(edit @records, id, from, @set_aside.swap_remove((id, from)) else Map())
  @set_aside[(id, to)] = exchange(edit @records, id, to, carried(progress, from, to))
  (@assignments[at], @orders) = (moved, orders)
  @clear_away()
  moved
}

// Clears away the orders and items that a procedure's leaving has made spare. The latest goes
// first, so that of two spare orders with the same number, the earlier stays.
fn Guide.clear_away(edit self) {
  claim @is_cleared_from(old self)
  claim every slot: Slot {
    if (old self).is_out(slot) { @is_out(slot) }
  }

  for order in reverse @orders.ids() {
    invariant @is_cleared_from(old self)
    invariant every slot: Slot {
      if (old self).is_out(slot) { @is_out(slot) }
    }

    spec earlier = self
    if spares.twin_of_spare(self, order) is some(twin) {
      @merge_number(name_slot(:order(order)), name_slot(:order(twin)))
      proof spares.clearing_adds_up(old self, earlier, self)
    }
  }

  @orders.keep_only(@subjects_in_use())
}

// The answer in `spare` goes. The one in `kept` takes over its guard, and the steps that used it.
fn Guide.merge_number(edit self, spare: Slot, kept: Slot) {
  proved require spares.could_spare(self, self, spare)
    and kept != spare
    and kept.detail == spare.detail
  proved require @answers.has(spare) and @answers.has(kept)
  proved require squeezed(@answers[spare]) == squeezed(@answers[kept])
  claim @is_cleared_from(old self)
  claim every slot: Slot {
    if (old self).is_out(slot) { @is_out(slot) }
  }

  redirect(edit @records, spare, @answers[spare], kept, @answers[kept])
  if @questions[spare].step.is_ticked { @questions[kept].step.is_ticked = true }
  @answers.retain((slot, _) => slot != spare)
  @questions.swap_remove(spare)

  prove every slot: Slot {
    @answers.get(slot) == if slot == spare { none } else { (old @answers).get(slot) }
  }

  prove every slot: Slot { spares.keeps_question_of(self, old self, slot) }
  prove spares.stands_for(self, old self, spare, kept)
  prove every key, was in old @records {
    @records.get(key) is some(record)
      and (is_outdated(was.used, old @answers)
        or every slot, text in record.used { @answers.get(slot) == text })
  }

  prove every key: Key { @remembers_still(old self, key) }
  prove every it in @assignments {
    every detail: Detail {
      answer_for(@answers, it.subject, detail) == answer_for(old @answers, it.subject, detail)
    }
  }
}

pub spec fn Guide.has_every_answer_of(self, earlier: Guide) -> Bool {
  every slot, _ in earlier.answers { @answers.has(slot) }
}

// Whether a step is as far on as in `earlier`, and remembers each of its answers that hasn't gone.
pub spec fn Guide.remembers_still(self, earlier: Guide, key: Key) -> Bool {
  was = earlier.records.get(key) else return not @records.has(key)
  @records.get(key) is some(record)
    and record.asking == was.asking
    and (earlier.is_stale(key) or not @is_stale(key))
    and every slot, text in was.used {
      record.used.get(slot) == text or (earlier.answers.has(slot) and not @answers.has(slot))
    }
}

// Whether this is a reply or a task of the procedure `id`, and not of another copy than
// `subject`'s.
pub spec fn Guide.is_left_to(self, id: Int, subject: Subject, key: Key) -> Bool {
  key is :step(own, _, item) and own == id and every it in @assignments {
    it.procedure.id != id or it.subject.filed_under() != item or it.subject.overlaps(subject)
  }
}

pub spec fn Guide.has_carried(
  self,
  earlier: Guide,
  id: Int,
  step: Int,
  from: Subject,
  to: Subject,
) -> Bool {
  (a, b) = (from.filed_under(), to.filed_under())
  is_carried(earlier.records.get(:step(id, step, a)), @records.get(:step(id, step, b)), a, b)
}

pub spec fn Guide.is_cleared_from(self, earlier: Guide) -> Bool {
  identical(@assignments, earlier.assignments)
    and identical(@scopes, earlier.scopes)
    and spares.keeps_answers_of(self, earlier)
    and (every key: Key { @remembers_still(earlier, key) })
    and if @has_every_answer_of(earlier) { identical(self, Guide { ..earlier, orders: @orders }) }
}

// What stands for a subject that may have gone: an item's order, or else an order that had the same
// number in `earlier`, or else the customer.
pub fn Guide.heir_of(self, subject: Subject, earlier: Answers) -> Subject {
  claim @orders.has(result)
  claim if @orders.has(subject) { result == subject }

  if @orders.has(subject) { return subject }
  order = subject.widened(:order)
  if @orders.has(order) { return order }
  twin = @orders.items.first_where(it => are_namesakes(earlier, order, :order(it.order)))
  if twin is some(item) { :order(item.order) } else { :customer }
}

// Those that have a procedure or an answer.
fn Guide.subjects_in_use(self) -> List<Subject> {
  @assignments.map(it => it.subject) + @answers.keys().map(slot => slot.subject)
}

// The wording isn't settled when a procedure is added, since an earlier order or item may go.
pub fn Guide.threads(self) -> List<Assignment> { @assignments.map(it => it.as_worded(@orders)) }

pub fn Guide.rows(self) -> List<Row> {
  // Every step that's needed has a row, and so does one that was done before it was ruled out.
  claim every strand in weave.strands(@threads()) {
    was_done = strand.key is :step(_, _, _) and @records.has(strand.key)
    if was_done or not strand.step.is_ruled_out(strand.subject, @answers) {
      any row in result { row.key == strand.key }
    }
  }

  // Nothing else has one, and a row is tied only to the procedures that need it.
  claim every row in result {
    weave.strands(@threads())
        .any(it => it.key == row.key and it.step == row.step and it.subject == row.subject)
      and (not row.step.is_ruled_out(row.subject, @answers)
        or (row.key is :step(_, _, _) and @records.has(row.key)))
  }

  claim every row in result {
    every thread in row.threads {
      weave.strands(@threads()).any(it => it.key == row.key and it.thread == thread)
    }
  }

  claim every row in result {
    if row.step.kind.is_question {
      row.key == :question(row.question().slot())
    } else {
      row.key is :step(_, _, _)
    }
  }

  claim every later in 0..result.size {
    every earlier in 0..later { result[earlier].key != result[later].key }
  }

  // No two rows are questions with the same slot.
  claim every later in 0..result.size {
    every earlier in 0..later {
      (first, second) = (result[earlier].question(), result[later].question())
      not (first.step.kind.is_question
        and second.step.kind.is_question
        and first.slot() == second.slot())
    }
  }

  claim every at in 0..result.size { @is_led_up_to(result, at) }

  proof @leaving_out_keeps_the_order(weave.strands(@threads()))
  weave.weave(weave.strands(@threads()).filter(strand => @needs(strand)))
}

fn Guide.needs(self, strand: Strand) -> Bool {
  not strand.step.is_ruled_out(strand.subject, @answers)
    or (strand.key is :step(_, _, _) and @records.has(strand.key))
}

// Whether a row is below every needed step that's before it in the first procedure to have it.
pub spec fn Guide.is_led_up_to(self, rows: [Row], at: Size) -> Bool {
  require at < rows.size

  rows[at].threads.first() is some(thread)
    and thread < @threads().size
    and every place, step in @threads()[thread].procedure.steps {
      if weave.comes_before(@threads()[thread].procedure, place, rows[at].step)
          and not step.is_ruled_out(@threads()[thread].subject, @answers) {
        any above in 0..at {
          rows[above].key == weave.key_of(@threads()[thread], step)
            and rows[above].threads.has(thread)
        }
      }
    }
}

proof fn Guide.leaving_out_keeps_the_order(self, all: [Strand]) {
  require weave.is_in_order(all, @threads(), Map())
  claim weave.is_in_order(all.filter(strand => @needs(strand)), @threads(), @answers)

  if all.size > 0 { @leaving_out_keeps_the_order(all[..all.size - 1]) }
}

pub spec fn Guide.record(self, key: Key) -> Record? { @records.get(key) }

// Whether the step was done, or its question was put, while `slot` had the answer `text`.
pub spec fn Guide.relied_on(self, key: Key, slot: Slot, text: Text) -> Bool {
  @records.get(key) is some(record) and record.used.get(slot) == text
}

// Whether the step relies on each answer that it did in `earlier`, unless that has gone.
pub spec fn Guide.still_relies(self, earlier: Guide, key: Key) -> Bool {
  opaque
  was = earlier.records.get(key) else return true
  every slot, text in was.used {
    @relied_on(key, slot, text) or (earlier.answers.has(slot) and not @answers.has(slot))
  }
}

// Whether a change to the answer in `slot` would reopen the step.
pub spec fn Guide.has_used(self, key: Key, slot: Slot) -> Bool {
  @records.get(key) is some(record) and record.used.has(slot)
}

// Whether `key` remembers just the answers that it had used in `earlier`, and any that `step` uses
// for `subject`, as they are now.
pub spec fn Guide.is_noted(self, earlier: Guide, key: Key, step: Step?, subject: Subject) -> Bool {
  @records.get(key) is some(record) and every slot: Slot {
    is_used = earlier.has_used(key, slot) or (step is some(it) and it.draws_on(subject, slot))
    record.used.get(slot) == if is_used { @answers.get(slot) } else { none }
  }
}

// Whether every step has still used each answer that it had, if that's known.
pub spec fn Guide.has_uses_of(self, earlier: Guide) -> Bool {
  opaque
  every key: Key {
    every slot, _ in earlier.answers { @has_used(key, slot) or not earlier.has_used(key, slot) }
  }
}

// Whether every step but `changed` has the record that it had in `earlier`.
pub spec fn Guide.remembers_as(self, earlier: Guide, changed: Key) -> Bool {
  every key, record in earlier.records {
    key == changed or identical(@records.get(key), some(record))
  }
}

fn Guide.is_stale(self, key: Key) -> Bool {
  @records.get(key) is some(record) and is_outdated(record.used, @answers)
}

// Whether a question has been put and not answered since, even if a correction has reopened it.
pub fn Guide.is_unanswered(self, key: Key) -> Bool {
  @records.get(key) is some(record) and record.asking == :unanswered
}

// Whether a question has ever been put, even if it has been answered since.
pub spec fn Guide.was_put(self, key: Key) -> Bool {
  @records.get(key) is some(record) and record.asking != :never_put
}

// Whether a procedure still needs the answer to this question.
pub spec fn Guide.wants(self, slot: Slot) -> Bool {
  opaque
  any it in @assignments {
    any step in it.procedure.steps {
      it.asks(step, slot) and not step.is_ruled_out(it.subject, @answers)
    }
  }
}

// Whether a question has been put, and still stands as it was put.
pub spec fn Guide.is_out(self, slot: Slot) -> Bool {
  opaque
  @wants(slot) and @is_unanswered(:question(slot)) and not @is_stale(:question(slot))
}

// Whether the question was put in words that used `other`, or is only for one of its choices.
pub spec fn Guide.depends_on(self, slot: Slot, other: Slot) -> Bool {
  opaque
  (@records.get(:question(slot)) is some(record) and record.used.has(other))
    or any it in @assignments {
      other.subject.covers(it.subject) and any step in it.procedure.steps {
        it.asks(step, slot) and step.only_if?.detail == other.detail
      }
    }
}

// Whether this copy of the procedure `id` has this question.
pub spec fn Guide.is_asked_by(self, id: Int, subject: Subject, slot: Slot) -> Bool {
  opaque
  any it in @assignments {
    it.procedure.id == id
      and it.subject == subject
      and any step in it.procedure.steps { it.asks(step, slot) }
  }
}

pub proof fn Guide.a_question_shown_is_wanted(self, row: Row) {
  require @rows().has(row) and row.step.kind.is_question
  claim row.key is :question(slot) and @wants(slot)

  spec threads = @threads()
  prove any it in threads {
    it.subject == row.subject and it.procedure.steps.has(row.step)
  }

  prove any it in @assignments {
    it.subject == row.subject
      and any step in it.procedure.steps { row.step == Step { ..step, wording: row.step.wording } }
  }
}

pub proof fn Guide.a_question_out_is_awaited(self, slot: Slot) {
  require @is_out(slot)
  claim any row in @rows() { row.key == :question(slot) and @stage(row) == :awaiting }

  prove any strand in weave.strands(@threads()) {
    strand.key == :question(slot) and not strand.step.is_ruled_out(strand.subject, @answers)
  }
}

pub fn Guide.stage(self, row: Row) -> Stage {
  claim if @is_stale(row.key) { result is :reopened | :obsolete }
  claim if result == :reopened { @is_stale(row.key) or @stray_answer(row) is not none }
  claim (result == :to_do) == not @records.has(row.key)
  claim if result == :awaiting { @is_unanswered(row.key) }
  claim if result is :to_do | :done { not @is_unanswered(row.key) }
  claim (result == :obsolete)
    == (@records.has(row.key) and row.step.is_ruled_out(row.subject, @answers))

  // A question with choices is done only by one of them, or it would rule out all of its branches.
  claim if result == :done and row.key is :question(slot) and @answers.get(slot) is some(answer) {
    row.step.choices.is_empty() or row.step.choices.has(answer)
  }

  record = @records.get(row.key) else return :to_do
  if row.step.is_ruled_out(row.subject, @answers) { return :obsolete }
  if @is_stale(row.key) { return :reopened }
  if record.asking == :unanswered { return :awaiting }
  if @stray_answer(row) is none { :done } else { :reopened }
}

// The question's answer, if that isn't one of its choices, as when they've been edited since.
pub fn Guide.stray_answer(self, row: Row) -> Text? {
  :question(slot) = row.key else return none
  answer = try @answers.get(slot)
  if row.step.choices.is_empty() or row.step.choices.has(answer) { none } else { answer }
}

// The corrections that have reopened a step, or what's different where it has been moved to.
pub fn Guide.changes(self, key: Key) -> List<Change> {
  var found = List<Change>()
  record = @records.get(key) else return found
  for slot, was in record.used {
    now = @answers.get(slot)
    if now != was { found.push(Change { detail: slot.detail, was, now }) }
  }

  found
}

// How many steps have been done with this answer, which a correction would reopen.
pub fn Guide.times_used(self, slot: Slot) -> Int {
  @rows().count(row => @records.get(row.key) is some(record) and record.used.has(slot))
}

// The question as it's kept with its answer. A correction passes the guard on.
pub fn Guide.with_earlier_tick(self, question: Question) -> Question {
  claim result.slot() == question.slot()

  was_ticked = @questions.get(question.slot())?.step.is_ticked else false
  if was_ticked { question.ticked() } else { question }
}

// Gives a question its first answer, or corrects it.
pub fn Guide.answer(edit self, question: Question, text: Str) {
  spec asked = Key.question(question.slot())
  claim @answers.get(question.slot()) == text
  claim identical(
    @records.get(asked),
    some(record_of_answer((old @records).get(asked), question, @answers)),
  )
  claim @has_uses_of(old self)
  claim every key: Key { key == asked or @still_relies(old self, key) }

  claim every other, was in old @answers { other == question.slot() or @answers.get(other) == was }

  claim identical(@assignments, old @assignments)
    and identical(@scopes, old @scopes)
    and @questions.get(question.slot()) == (old self).with_earlier_tick(question)
  claim every key: Key {
    @is_unanswered(key) == (key != asked and (old self).is_unanswered(key))
  }

  claim every other: Slot {
    is_untouched = (old @answers).get(question.slot()) == text
      or not (old self).depends_on(other, question.slot())
    if (old self).is_out(other) and other != question.slot() and is_untouched { @is_out(other) }
  }

  // Every step that relied on another answer to it is reopened, and no other step is.
  claim every key, record in old @records {
    if key != asked and record.used.get(question.slot()) is some(was) and was != text {
      @is_stale(key)
    }
  }

  claim every key, record in old @records {
    if key != asked and not record.used.has(question.slot()) {
      is_correction = (old @answers).get(question.slot()) is some(was) and was != text
      is_reopened = is_correction and is_ahead_of(question.slot(), key, record, old @questions)
      @is_stale(key) == (is_reopened or (old self).is_stale(key))
    }
  }

  (slot, kept) = (question.slot(), @with_earlier_tick(question))
  earlier = copy @records.get(:question(slot))
  file_answer(edit @answers, edit @records, @questions, slot, text)
  @questions[slot] = kept
  @records[:question(slot)] = record_of_answer(earlier, question, @answers)

  prove every key, was in old @records {
    if key != asked
        and was.asking == :unanswered
        and not is_outdated(was.used, old @answers)
        and (not was.used.has(question.slot()) or (old @answers).get(question.slot()) == text) {
      @records.get(key) is some(record) and not is_outdated(record.used, @answers)
    }
  }

  prove every key, was in old @records {
    if key != asked and not was.used.has(question.slot()) {
      is_correction = (old @answers).get(question.slot()) is some(first) and first != text
      @records.get(key) is some(record)
        and is_outdated(record.used, @answers)
          == (is_outdated(was.used, old @answers)
            or (is_correction and is_ahead_of(question.slot(), key, was, old @questions)))
    }
  }
}

// Notes that a reply was sent, a question was put or a task was done. Returns false, and changes
// nothing, if that has already happened and still stands.
pub fn Guide.carry_out(edit self, row: Row) -> Bool {
  claim result == ((old self).stage(row) is :to_do | :reopened and row.step.kind != :look_up)
  claim if not result { identical(self, old self) }
  claim identical(self, Guide { ..old self, records: @records })
  claim @remembers_as(old self, row.key)
  claim if result {
    @is_unanswered(row.key) == (row.step.kind == :ask) and not @is_stale(row.key)
  }

  claim every key, record in old @records { key == row.key or @records.get(key) == record }
  claim if result { @is_noted(old self, row.key, row.step, row.subject) }
  claim @has_uses_of(old self)

  claim every key: Key {
    key == row.key
      or (@is_unanswered(key) == (old self).is_unanswered(key)
        and @is_stale(key) == (old self).is_stale(key))
  }

  claim every slot: Slot {
    if (old self).is_out(slot) { @is_out(slot) }
  }

  claim if result
      and row.step.kind == :ask
      and row.key is :question(slot)
      and (old self).wants(slot) {
    @is_out(slot)
  }

  if @stage(row) is not (:to_do | :reopened) or row.step.kind == :look_up { return false }
  used = used_in_all(@records.get(row.key)?.used else Map(), row.step, row.subject, @answers)
  @records[row.key] = Record {
    used,
    asking: if row.step.kind == :ask { :unanswered } else { :never_put },
  }

  true
}

// The step may have been reworded since it was done, and has now used this wording's answers too.
pub fn Guide.copy_again(edit self, row: Row) {
  claim identical(self, Guide { ..old self, records: @records })
  claim @remembers_as(old self, row.key)
  claim @has_uses_of(old self) and every key: Key { @remembers_still(old self, key) }
  claim every slot: Slot {
    is_added =
      (old @records).has(row.key) and row.step.draws_on(row.subject, slot) and @answers.has(slot)
    @has_used(row.key, slot) == (is_added or (old self).has_used(row.key, slot))
  }

  claim every slot: Slot {
    if (old self).is_out(slot) { @is_out(slot) }
  }

  if edit @records.get(row.key) is some(record) {
    add_used(edit record.used, row.step, row.subject, @answers)
  }
}

// The agent has looked at a reopened step, and what she did is still right.
pub fn Guide.let_stand(edit self, row: Row) {
  claim every key, record in old @records { key == row.key or @records.get(key) == record }
  claim if (old @records).has(row.key) { @is_noted(old self, row.key, none, row.subject) }
  claim @has_uses_of(old self)

  claim every slot: Slot {
    if (old self).is_out(slot) { @is_out(slot) }
  }

  if edit @records.get(row.key) is some(record) {
    record.used = used_in_all(record.used, none, row.subject, @answers)
  }
}

// Forgets that a step was done. A question can only be corrected, so that it isn't asked twice.
pub fn Guide.take_back(edit self, key: Key) {
  claim every slot: Slot {
    if (old self).is_out(slot) { @is_out(slot) }
  }

  if key is :step(_, _, _) { @records.swap_remove(key) }
}

// A claim can't edit a guide, so it speaks of these copies.
pub fn Guide.with_done(self, row: Row) -> Guide {
  var guide = self
  _ = guide.carry_out(row)
  guide
}

pub fn Guide.with_answer(self, question: Question, text: Str) -> Guide {
  var guide = self
  guide.answer(question, text)
  guide
}

pub fn Guide.with_move(self, id: Int, subject: Subject, target: Target) -> Guide {
  var guide = self
  _ = guide.move(id, subject, target)
  guide
}
