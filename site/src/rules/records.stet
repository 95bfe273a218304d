// What a guide remembers of each step that has been begun, and how that changes.
//
// No step is ever marked as reopened. Its record has the answers that it used, and it's reopened
// for as long as one of them differs from today's. So no correction can miss one.
import ./answers { Answers, answer_for }
import ./procedure { Question, Step }
import ./subject { Item, Slot, Subject }
import ./weave { Key }
import ./wording { Detail }

// Whether a question has been put to the customer. Any other step is never put.
pub type Asking =
  | never_put
  | unanswered  // It has been put, and not answered since.
  | put_and_answered

pub data Record {
  // The answers in every wording that the step was done in, or copied again in.
  used: Answers,
  asking: Asking,
}

// A record is saved with the two flags that it used to have. A new version would do as well for
// reading, but the browser might then keep a copy of the old desk, which no wrap-up erases.
pub data SavedRecord { used: Answers, is_awaiting: Bool, was_put: Bool = false }

pub Record is StandIn {
  fn stand_in(self) -> SavedRecord {
    SavedRecord {
      used: @used,
      is_awaiting: @asking == :unanswered,
      was_put: @asking == :put_and_answered,
    }
  }

  fn from_stand_in(take saved: SavedRecord) -> Record? { saved.record() }
}

pub fn SavedRecord.record(take self) -> Record {
  asking: Asking = match (@is_awaiting, @was_put) {
    (true, _) => :unanswered
    (false, true) => :put_and_answered
    (false, false) => :never_put
  }

  Record { used: @used, asking }
}

pub fn is_outdated(used: Answers, answers: Answers) -> Bool {
  used.any((slot, text) => answers.get(slot) != text)
}

// Adds the answers that the step uses for `subject`, and leaves those that are there as they are.
pub fn add_used(edit used: Answers, step: Step, subject: Subject, answers: Answers) {
  claim every slot: Slot {
    is_added = step.draws_on(subject, slot) and not (old used).has(slot)
    used.get(slot) == if is_added { answers.get(slot) } else { (old used).get(slot) }
  }

  for detail in step.uses() {
    for slot, text in answers {
      if slot.detail == detail and slot.subject.covers(subject) and not used.has(slot) {
        used[slot] = text
      }
    }
  }
}

// The answers that a step had used, as they are today, and any that `step` adds. One that isn't
// known since a move is left out.
pub fn used_in_all(
  earlier: Answers,
  step: read Step?,
  subject: Subject,
  answers: Answers,
) -> Answers {
  claim every slot: Slot {
    is_used = earlier.has(slot) or (step is some(it) and it.draws_on(subject, slot))
    result.get(slot) == if is_used { answers.get(slot) } else { none }
  }

  var used = Map<Slot, Text>()
  for slot, _ in earlier {
    invariant every it: Slot {
      used.get(it) == if earlier.has(it) and not _rest.has(it) { answers.get(it) } else { none }
    }

    if answers.get(slot) is some(text) { used[slot] = text }
  }

  if step is some(it) { add_used(edit used, it, subject, answers) }
  used
}

// Whether this is a question that uses `slot`, and was answered before that was known. One that was
// put had every answer that it uses.
pub fn is_ahead_of(slot: Slot, key: Key, record: Record, questions: Map<Slot, Question>) -> Bool {
  key is :question(answered)
    and questions.get(answered) is some(question)
    and question.draws_on(slot)
    and record.asking == :never_put
    and not record.used.has(slot)
}

// Such a question is taken to have used `text`, so that a correction of it isn't missed.
fn catch_up(edit records: Map<Key, Record>, questions: Map<Slot, Question>, slot: Slot, text: Str) {
  claim every key: Key { records.has(key) == (old records).has(key) }
  claim every key, was in old records {
    records.get(key) is some(record)
      and if is_ahead_of(slot, key, was, questions) {
        record.asking == :never_put and record.used.get(slot) == text and every other: Slot {
          other == slot or record.used.get(other) == was.used.get(other)
        }
      } else {
        identical(record, was)
      }
  }

  for key, edit record in records {
    if is_ahead_of(slot, key, record, questions) { record.used[slot] = text }
  }
}

// Puts `text` in `slot`, which is all that it takes to reopen the steps that used another answer.
pub fn file_answer(
  edit answers: Answers,
  edit records: Map<Key, Record>,
  questions: Map<Slot, Question>,
  slot: Slot,
  text: Str,
) {
  spec is_correction = (old answers).get(slot) is some(was) and was != text
  claim every key, was in old records {
    records.get(key) is some(record) and match was.used.get(slot) {
      some(used) if used != text => is_outdated(record.used, answers)
      some(_) => is_outdated(was.used, old answers) or not is_outdated(record.used, answers)
      none => is_outdated(record.used, answers)
        == (is_outdated(was.used, old answers)
          or (is_correction and is_ahead_of(slot, key, was, questions)))
    }
  }

  // No record is made or lost, and each at most gains an answer.
  claim every key: Key { records.has(key) == (old records).has(key) }
  claim every key, was in old records {
    records.get(key) is some(record)
      and record.asking == was.asking
      and every other, used in was.used { record.used.get(other) == used }
  }

  claim every subject: Subject {
    every detail: Detail {
      is_seen = detail == slot.detail and slot.subject.covers(subject)
      if not is_seen or (old answers).get(slot) == text {
        answer_for(answers, subject, detail) == answer_for(old answers, subject, detail)
      }
    }
  }

  catch_up(edit records, questions, slot, answers.get(slot) else text)
  answers[slot] = text
}

// The record of a question that has just been answered. If it was put, it may have been reworded
// since, so the wording that it's answered in adds nothing.
pub fn record_of_answer(earlier: Record?, question: Question, answers: Answers) -> Record {
  claim result.asking
    == if earlier is some(it) and it.asking != :never_put { :put_and_answered } else { :never_put }
  claim every slot: Slot {
    is_used = (earlier is some(it) and it.used.has(slot))
      or (result.asking == :never_put and question.draws_on(slot))
    result.used.get(slot) == if is_used { answers.get(slot) } else { none }
  }

  was_put = earlier is some(it) and it.asking != :never_put
  step: read Step? = if was_put { none } else { question.step }
  used = used_in_all(earlier?.used else Map(), step, question.subject, answers)
  Record { used, asking: if was_put { :put_and_answered } else { :never_put } }
}

// What's been done in one copy of a procedure, by the ids of its replies and tasks.
pub type Progress = Map<Int, Record>

fn is_filed_under(key: Key, id: Int, item: Item) -> Bool {
  key is :step(_, step, _) and key == :step(id, step, item)
}

// Files `incoming` as that of the procedure `id` for `item`, and returns what was there.
pub fn exchange(
  edit records: Map<Key, Record>,
  id: Int,
  item: Item,
  incoming: Progress,
) -> Progress {
  claim every step: Int {
    identical(result.get(step), (old records).get(:step(id, step, item)))
      and identical(records.get(:step(id, step, item)), incoming.get(step))
  }

  claim every key: Key {
    is_filed_under(key, id, item) or identical(records.get(key), (old records).get(key))
  }

  var outgoing = Map<Int, Record>()
  for key, record in records {
    invariant every step: Int {
      own = Key.step(id, step, item)
      identical(outgoing.get(step), if _rest.has(own) { none } else { records.get(own) })
    }

    if is_filed_under(key, id, item) and key is :step(_, step, _) { outgoing[step] = record }
  }

  records.retain((key, _) => not is_filed_under(key, id, item))
  for step, record in incoming {
    invariant every other: Int {
      identical(
        records.get(:step(id, other, item)),
        if _rest.has(other) { none } else { incoming.get(other) },
      )
    }

    records[:step(id, step, item)] = record
  }

  outgoing
}

// Each step still remembers the words that it was done with, but compares them with the answers at
// `to`. So a task that was done for one order never passes as done for another.
pub fn carried(progress: Progress, from: Item, to: Item) -> Progress {
  claim every step: Int { is_carried(progress.get(step), result.get(step), from, to) }

  var moved = Map<Int, Record>()
  for step, record in progress { moved[step] = record_at(record, from, to) }
  moved
}

pub spec fn is_carried(before: Record?, after: Record?, from: Item, to: Item) -> Bool {
  was = before else return after is none
  after is some(record)
    and record.asking == was.asking
    and every slot: Slot { record.used.get(slot) == was.used.get(slot.traded(from, to)) }
}

fn record_at(record: Record, from: Item, to: Item) -> Record {
  claim is_carried(record, result, from, to)

  var used = Map<Slot, Text>()
  for slot, text in record.used {
    invariant every it: Slot {
      was = it.traded(from, to)
      used.get(it) == if _rest.has(was) { none } else { record.used.get(was) }
    }

    used[slot.traded(from, to)] = text
  }

  Record { ..record, used }
}

// The answer `was` is leaving `spare`, and whatever used it is taken to have used `now` in `kept`.
pub fn redirect(edit records: Map<Key, Record>, spare: Slot, was: Str, kept: Slot, now: Str) {
  require spare != kept
  claim every key: Key { records.has(key) == (old records).has(key) }
  claim every key, before in old records {
    records.get(key) is some(record) and record.asking == before.asking and every slot: Slot {
      record.used.get(slot) == match before.used.get(spare) {
        some(_) if slot == spare => none
        some(used) if slot == kept and not before.used.has(kept) =>
          some(if used == was { now } else { used })
        else => before.used.get(slot)
      }
    }
  }

  for _, edit record in records {
    if record.used.swap_remove(spare) is some(used) and not record.used.has(kept) {
      record.used[kept] = if used == was { now } else { used }
    }
  }
}
