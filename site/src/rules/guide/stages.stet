// How far each step has got, and why one has been reopened.
part of guide

pub type Stage =
  | to_do
  | awaiting  // The question has been asked, and has no answer yet.
  | done
  | reopened  // An answer that it used has been corrected, or its own is no longer a choice.
  | obsolete  // It was done, and then a correction ruled it out, so it has to be taken back.

// `now` is none if the step has been moved to where the detail isn't known yet.
pub data Change { detail: Detail, was: Text, now: Text? }

pub fn Guide.stage(self, row: Row) -> Stage {
  claim if @is_stale(row.key) { result is :reopened | :obsolete }
  claim if result == :reopened { @is_stale(row.key) or @stray_answer(row) is not none }
  claim (result == :to_do) == not @records.has(row.key)
  claim if result == :awaiting { @is_unanswered(row.key) }
  claim if result is :to_do | :done { not @is_unanswered(row.key) }
  claim (result == :obsolete)
    == (@records.has(row.key) and row.step.is_ruled_out(row.subject, @answers))

  // A question with choices is done only by one of them, or it would rule out all of its branches.
  claim if result == :done and row.key is :question(slot) and @answers.get(slot) is some(answer) {
    row.step.choices.is_empty() or row.step.choices.has(answer)
  }

  record = @records.get(row.key) else return :to_do
  if row.step.is_ruled_out(row.subject, @answers) { return :obsolete }
  if @is_stale(row.key) { return :reopened }
  if record.asking == :unanswered { return :awaiting }
  if @stray_answer(row) is none { :done } else { :reopened }
}

fn Guide.is_stale(self, key: Key) -> Bool {
  @records.get(key) is some(record) and is_outdated(record.used, @answers)
}

// The question's answer, if that isn't one of its choices, as when they've been edited since.
pub fn Guide.stray_answer(self, row: Row) -> Text? {
  :question(slot) = row.key else return none
  answer = try @answers.get(slot)
  if row.step.choices.is_empty() or row.step.choices.has(answer) { none } else { answer }
}

// The corrections that have reopened a step, or what's different where it has been moved to.
pub fn Guide.changes(self, key: Key) -> List<Change> {
  var found = List<Change>()
  record = @records.get(key) else return found
  for slot, was in record.used {
    now = @answers.get(slot)
    if now != was { found.push(Change { detail: slot.detail, was, now }) }
  }

  found
}

// How many steps have been done with this answer, which a correction would reopen.
pub fn Guide.times_used(self, slot: Slot) -> Int {
  @rows().count(row => @records.get(row.key) is some(record) and record.used.has(slot))
}
