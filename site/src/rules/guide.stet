// One customer's procedures, their answers, and how far each step has got.
//
// No step is ever marked as reopened. Each remembers the answers that it was done with, and is
// reopened for as long as one of them differs from today's. So no correction can miss one.
import json { Json }
import ./procedure { Procedure, Step, name_question }
import ./weave { Key, Row, Strand }
import ./wording { Detail }

pub type Stage =
  | to_do
  | awaiting  // The question has been asked, and has no answer yet.
  | done
  | reopened  // An answer that it used has been corrected, or its own is no longer a choice.
  | obsolete  // It was done, and then a correction ruled it out, so it has to be taken back.

data Record { used: Map<Detail, Text>, is_awaiting: Bool }

pub data Change { detail: Detail, was: Text, now: Text }

pub type Guide {
  pub readonly procedures: List<Procedure> = [],
  pub readonly answers: Map<Detail, Text> = Map(),
  // The question that each answer was given to.
  pub readonly questions: Map<Detail, Step> = Map(),
  records: Map<Key, Record> = Map(),
}
  // A question that has an answer never goes back to being one that's still to do.
  claim every detail, _ in @answers { @records.has(:question(detail)) }
  // So a correction is filed under the detail that it corrects, and is guarded as the answer was.
  claim every detail, _ in @answers { @questions.has(detail) }
  claim every detail, question in @questions { question.detail() == detail }

pub Guide is Json

pub fn Guide.new(name: Str) -> Guide {
  var guide = Guide {}
  guide.answer(name_question, name)
  guide
}

pub fn Guide.name(self) -> Text { @answers.get(name_question.detail()) else "" }

pub fn Guide.has(self, id: Int) -> Bool { @procedures.any(procedure => procedure.id == id) }

// Whether the agent has ticked this detail as one to keep out of other chats, in any of this chat's
// procedures or in the question that it was the answer to.
pub spec fn Guide.is_ticked(self, detail: Detail) -> Bool {
  (@questions.get(detail) is some(question) and question.is_personal)
    or any procedure in @procedures {
      any step in procedure.steps { step.is_about(detail) and step.is_personal }
    }
}

pub fn Guide.is_guarded(self, detail: Detail) -> Bool {
  claim result == @is_ticked(detail)

  (@questions.get(detail)?.is_personal else false) or @procedures.any(procedure => {
    procedure.steps.any(it => it.is_personal and it.kind.is_question and it.detail() == detail)
  })
}

// The guide keeps its own copy, so editing a procedure doesn't disturb a chat that's under way.
pub fn Guide.assign(edit self, procedure: Procedure) {
  claim identical(self, Guide { ..old self, procedures: @procedures })
  claim every detail: Detail {
    if (old self).is_out(detail) { @is_out(detail) }
  }

  if not @has(procedure.id) { @procedures.push(procedure) }
}

// What was asked and done is remembered, in case the procedure is assigned again.
pub fn Guide.drop(edit self, id: Int) {
  claim identical(self, Guide { ..old self, procedures: @procedures })
  claim every detail: Detail {
    if (old self).is_out(detail) and not (old self).is_asked_by(id, detail) { @is_out(detail) }
  }

  @procedures.retain(procedure => procedure.id != id)
}

pub fn Guide.rows(self) -> List<Row> {
  // Every step that's needed has a row, and so does one that was done before it was ruled out.
  claim every strand in weave.strands(@procedures) {
    was_done = strand.key is :step(_, _) and @records.has(strand.key)
    if was_done or not strand.step.is_ruled_out(@answers) {
      any row in result { row.key == strand.key }
    }
  }

  // Nothing else has one, and a row is tied only to the procedures that need it.
  claim every row in result {
    weave.strands(@procedures).any(it => it.key == row.key and it.step == row.step)
      and (not row.step.is_ruled_out(@answers)
        or (row.key is :step(_, _) and @records.has(row.key)))
  }

  claim every row in result {
    every thread in row.threads {
      weave.strands(@procedures).any(it => it.key == row.key and it.thread == thread)
    }
  }

  claim every row in result {
    if row.step.kind.is_question {
      row.key == :question(row.step.detail())
    } else {
      row.key is :step(_, _)
    }
  }

  claim every later in 0..result.size {
    every earlier in 0..later { result[earlier].key != result[later].key }
  }

  // No two rows are questions about the same detail.
  claim every later in 0..result.size {
    every earlier in 0..later {
      (first, second) = (result[earlier].step, result[later].step)
      not (first.kind.is_question and second.kind.is_question and first.detail() == second.detail())
    }
  }

  claim every at in 0..result.size { @is_led_up_to(result, at) }

  proof @leaving_out_keeps_the_order(weave.strands(@procedures))
  weave.weave(weave.strands(@procedures).filter(strand => @needs(strand)))
}

fn Guide.needs(self, strand: Strand) -> Bool {
  not strand.step.is_ruled_out(@answers) or (strand.key is :step(_, _) and @records.has(strand.key))
}

// Whether a row is below every needed step that's before it in the first procedure to have it.
pub spec fn Guide.is_led_up_to(self, rows: [Row], at: Size) -> Bool {
  require at < rows.size

  rows[at].threads.first() is some(thread)
    and thread < @procedures.size
    and every place, step in @procedures[thread].steps {
      if weave.comes_before(@procedures[thread], place, rows[at].step)
          and not step.is_ruled_out(@answers) {
        any above in 0..at {
          rows[above].key == weave.key_of(@procedures[thread], step)
            and rows[above].threads.has(thread)
        }
      }
    }
}

proof fn Guide.leaving_out_keeps_the_order(self, all: [Strand]) {
  require weave.is_in_order(all, @procedures, Map())
  claim weave.is_in_order(all.filter(strand => @needs(strand)), @procedures, @answers)

  if all.size > 0 { @leaving_out_keeps_the_order(all[..all.size - 1]) }
}

// Whether the step was done, or its question was put, while `detail` had the answer `text`.
pub spec fn Guide.relied_on(self, key: Key, detail: Detail, text: Text) -> Bool {
  @records.get(key) is some(record) and record.used.get(detail) == text
}

// Whether every step but `changed` has the record that it had in `earlier`.
pub spec fn Guide.remembers_as(self, earlier: Guide, changed: Key) -> Bool {
  every key, record in earlier.records {
    key == changed or identical(@records.get(key), some(record))
  }
}

fn Guide.is_stale(self, key: Key) -> Bool {
  @records.get(key) is some(record)
    and record.used.any((detail, text) => @answers.get(detail) != text)
}

// Whether a question has been put and not answered since, even if a correction has reopened it.
pub fn Guide.is_unanswered(self, key: Key) -> Bool {
  @records.get(key) is some(record) and record.is_awaiting
}

// Whether a procedure still needs the answer to this question.
pub spec fn Guide.wants(self, detail: Detail) -> Bool {
  opaque
  any procedure in @procedures {
    any step in procedure.steps { step.is_about(detail) and not step.is_ruled_out(@answers) }
  }
}

// Whether a question has been put, and still stands as it was put.
pub spec fn Guide.is_out(self, detail: Detail) -> Bool {
  opaque
  @wants(detail) and @is_unanswered(:question(detail)) and not @is_stale(:question(detail))
}

// Whether the question was put in words that used `other`, or is only for one of its choices.
pub spec fn Guide.depends_on(self, detail: Detail, other: Detail) -> Bool {
  opaque
  (@records.get(:question(detail)) is some(record) and record.used.has(other))
    or any procedure in @procedures {
      any step in procedure.steps { step.is_about(detail) and step.only_if?.detail == other }
    }
}

// Whether the procedure `id` has this question.
pub spec fn Guide.is_asked_by(self, id: Int, detail: Detail) -> Bool {
  any procedure in @procedures {
    procedure.id == id and any step in procedure.steps { step.is_about(detail) }
  }
}

pub proof fn Guide.a_question_shown_is_wanted(self, row: Row) {
  require @rows().has(row) and row.step.kind.is_question
  claim row.key == :question(row.step.detail()) and @wants(row.step.detail())
}

pub proof fn Guide.a_question_out_is_awaited(self, detail: Detail) {
  require @is_out(detail)
  claim any row in @rows() { row.key == :question(detail) and @stage(row) == :awaiting }

  prove any strand in weave.strands(@procedures) {
    strand.key == :question(detail) and not strand.step.is_ruled_out(@answers)
  }
}

pub fn Guide.stage(self, row: Row) -> Stage {
  claim if @is_stale(row.key) { result is :reopened | :obsolete }
  claim if result == :reopened { @is_stale(row.key) or @stray_answer(row) is not none }
  claim (result == :to_do) == not @records.has(row.key)
  claim if result == :awaiting { @is_unanswered(row.key) }
  claim if result is :to_do | :done { not @is_unanswered(row.key) }
  claim (result == :obsolete) == (@records.has(row.key) and row.step.is_ruled_out(@answers))

  // A question with choices is done only by one of them, or it would rule out all of its branches.
  claim if result == :done
      and row.key is :question(detail)
      and @answers.get(detail) is some(answer) {
    row.step.choices.is_empty() or row.step.choices.has(answer)
  }

  record = @records.get(row.key) else return :to_do
  if row.step.is_ruled_out(@answers) { return :obsolete }
  if @is_stale(row.key) { return :reopened }
  if record.is_awaiting { return :awaiting }
  if @stray_answer(row) is none { :done } else { :reopened }
}

// The question's answer, if that isn't one of its choices, as when they've been edited since.
pub fn Guide.stray_answer(self, row: Row) -> Text? {
  :question(detail) = row.key else return none
  answer = try @answers.get(detail)
  if row.step.choices.is_empty() or row.step.choices.has(answer) { none } else { answer }
}

// The corrections that have reopened a step.
pub fn Guide.changes(self, key: Key) -> List<Change> {
  var found = List<Change>()
  record = @records.get(key) else return found
  for detail, was in record.used {
    if @answers.get(detail) is some(now) and now != was { found.push(Change { detail, was, now }) }
  }

  found
}

// How many steps have been done with this detail, which a correction would reopen.
pub fn Guide.times_used(self, detail: Detail) -> Int {
  @rows().count(row => @records.get(row.key) is some(record) and record.used.has(detail))
}

fn used_by(step: Step, answers: Map<Detail, Text>) -> Map<Detail, Text> {
  claim every detail in step.uses() { result.get(detail) == answers.get(detail) }
  claim every detail, text in result { step.uses().has(detail) and answers.get(detail) == text }

  var used = Map<Detail, Text>()
  for detail in step.uses() {
    if answers.get(detail) is some(text) { used[detail] = text }
  }

  used
}

// Whether this is a question that uses `detail`, and was answered before that was known.
fn is_ahead_of(detail: Detail, key: Key, record: Record, questions: Map<Detail, Step>) -> Bool {
  key is :question(answered)
    and questions.get(answered) is some(question)
    and question.uses().has(detail)
    and not record.is_awaiting
    and not record.used.has(detail)
}

// Such a question is taken to have used `text`, so that a correction of it isn't missed.
fn catch_up(
  edit records: Map<Key, Record>,
  questions: Map<Detail, Step>,
  detail: Detail,
  text: Str,
) {
  claim every key: Key { records.has(key) == (old records).has(key) }
  claim every key, was in old records {
    records.get(key) is some(record)
      and if is_ahead_of(detail, key, was, questions) {
        not record.is_awaiting and record.used.get(detail) == text and every other: Detail {
          other == detail or record.used.get(other) == was.used.get(other)
        }
      } else {
        identical(record, was)
      }
  }

  for key, edit record in records {
    if is_ahead_of(detail, key, record, questions) { record.used[detail] = text }
  }
}

// Gives a question its first answer, or corrects it.
pub fn Guide.answer(edit self, question: Step, text: Str) {
  spec asked = Key.question(question.detail())
  claim @answers.get(question.detail()) == text
  claim every detail in question.uses() {
    if @answers.get(detail) is some(given) { @relied_on(asked, detail, given) }
  }

  claim every other, was in old @answers {
    other == question.detail() or @answers.get(other) == was
  }

  claim identical(@procedures, old @procedures) and @questions.get(question.detail()) == question
  claim every key: Key {
    @is_unanswered(key) == (key != asked and (old self).is_unanswered(key))
  }

  claim every other: Detail {
    is_untouched = (old @answers).get(question.detail()) == text
      or not (old self).depends_on(other, question.detail())
    if (old self).is_out(other) and other != question.detail() and is_untouched { @is_out(other) }
  }

  // Every step that relied on another answer to it is reopened, and no other step is.
  claim every key, record in old @records {
    if key != asked and record.used.get(question.detail()) is some(was) and was != text {
      @is_stale(key)
    }
  }

  claim every key, record in old @records {
    if key != asked and not record.used.has(question.detail()) {
      is_correction = (old @answers).get(question.detail()) is some(was) and was != text
      is_reopened = is_correction and is_ahead_of(question.detail(), key, record, old @questions)
      @is_stale(key) == (is_reopened or (old self).is_stale(key))
    }
  }

  detail = question.detail()
  catch_up(edit @records, @questions, detail, @answers.get(detail) else text)
  @answers[detail] = text
  @questions[detail] = question
  @records[:question(detail)] = Record { used: used_by(question, @answers), is_awaiting: false }
}

// Notes that a reply was sent, a question was put or a task was done. Returns false, and changes
// nothing, if that has already happened and still stands.
pub fn Guide.carry_out(edit self, row: Row) -> Bool {
  claim result == ((old self).stage(row) is :to_do | :reopened and row.step.kind != :look_up)
  claim if not result { identical(self, old self) }
  claim identical(self, Guide { ..old self, records: @records })
  claim @remembers_as(old self, row.key)
  claim if result {
    @is_unanswered(row.key) == (row.step.kind == :ask) and not @is_stale(row.key)
  }

  claim every key, record in old @records { key == row.key or @records.get(key) == record }
  claim if result {
    every detail in row.step.uses() {
      if @answers.get(detail) is some(text) { @relied_on(row.key, detail, text) }
    }
  }

  claim every key: Key {
    key == row.key
      or (@is_unanswered(key) == (old self).is_unanswered(key)
        and @is_stale(key) == (old self).is_stale(key))
  }

  claim every detail: Detail {
    if (old self).is_out(detail) { @is_out(detail) }
  }

  claim if result
      and row.step.kind == :ask
      and row.key is :question(detail)
      and (old self).wants(detail) {
    @is_out(detail)
  }

  if @stage(row) is not (:to_do | :reopened) or row.step.kind == :look_up { return false }
  @records[row.key] = Record {
    used: used_by(row.step, @answers),
    is_awaiting: row.step.kind == :ask,
  }

  true
}

// The agent has looked at a reopened step, and what she did is still right.
pub fn Guide.let_stand(edit self, row: Row) {
  claim every key, record in old @records { key == row.key or @records.get(key) == record }
  claim every detail in row.step.uses() {
    if (old @records).has(row.key) and @answers.get(detail) is some(text) {
      @relied_on(row.key, detail, text)
    }
  }

  claim every detail: Detail {
    if (old self).is_out(detail) { @is_out(detail) }
  }

  if edit @records.get(row.key) is some(record) { record.used = used_by(row.step, @answers) }
}

// Forgets that a step was done. A question can only be corrected, so that it isn't asked twice.
pub fn Guide.take_back(edit self, key: Key) {
  claim every detail: Detail {
    if (old self).is_out(detail) { @is_out(detail) }
  }

  if key is :step(_, _) { @records.swap_remove(key) }
}

// A claim can't edit a guide, so it speaks of these copies.
fn Guide.with_done(self, row: Row) -> Guide {
  var guide = self
  _ = guide.carry_out(row)
  guide
}

pub fn Guide.with_answer(self, question: Step, text: Str) -> Guide {
  var guide = self
  guide.answer(question, text)
  guide
}

// The whole rule, from end to end: do a step, correct any answer that it used, and it's open again.
pub proof fn a_correction_reopens(before: Guide, row: Row, question: Step, text: Text) {
  require before.stage(row) is :to_do | :reopened and row.step.kind != :look_up
  require row.key != :question(question.detail()) and row.step.uses().has(question.detail())
  require before.answers.get(question.detail()) is some(was) and was != text
  claim before.with_done(row).with_answer(question, text).stage(row) is :reopened | :obsolete
}
