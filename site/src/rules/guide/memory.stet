// The words in which claims say what a step remembers. Those that begin with `has` are about one
// guide, and those with `keeps` compare it with an earlier one.
part of guide

pub spec fn Guide.record(self, key: Key) -> Record? { @records.get(key) }

// Whether the step used any answer in `slot`, so that a change to that would reopen it.
pub spec fn Guide.has_used_slot(self, key: Key, slot: Slot) -> Bool {
  @records.get(key) is some(record) and record.used.has(slot)
}

// Whether the step was done, or its question was put, while `slot` had this very text.
pub spec fn Guide.has_used_text(self, key: Key, slot: Slot, text: Text) -> Bool {
  @records.get(key) is some(record) and record.used.get(slot) == text
}

// Whether every step has still used each slot that it had in `earlier`, if that has an answer. The
// texts may have been brought up to date.
pub spec fn Guide.keeps_used_slots_of(self, earlier: Guide) -> Bool {
  opaque
  every key: Key {
    every slot, _ in earlier.answers {
      @has_used_slot(key, slot) or not earlier.has_used_slot(key, slot)
    }
  }
}

// Whether the step has still used each text that it had in `earlier`, unless that answer has gone.
pub spec fn Guide.keeps_used_texts_of(self, earlier: Guide, key: Key) -> Bool {
  opaque
  was = earlier.records.get(key) else return true
  every slot, text in was.used {
    @has_used_text(key, slot, text) or (earlier.answers.has(slot) and not @answers.has(slot))
  }
}

// Whether a step is as far on as in `earlier`: it keeps the texts that it used, its question is
// put or answered as it was, and it hasn't been begun or reopened.
pub spec fn Guide.keeps_progress_of(self, earlier: Guide, key: Key) -> Bool {
  was = earlier.records.get(key) else return not @records.has(key)
  @records.get(key) is some(record)
    and record.asking == was.asking
    and (earlier.is_stale(key) or not @is_stale(key))
    and every slot, text in was.used {
      record.used.get(slot) == text or (earlier.answers.has(slot) and not @answers.has(slot))
    }
}

// Whether every step but `changed` has the record that it had in `earlier`.
pub spec fn Guide.keeps_other_records_of(self, earlier: Guide, changed: Key) -> Bool {
  every key, record in earlier.records {
    key == changed or identical(@records.get(key), some(record))
  }
}

// Whether `key` remembers just the answers that it had used in `earlier`, and any that `step` uses
// for `subject`, as they are now.
pub spec fn Guide.is_noted(self, earlier: Guide, key: Key, step: Step?, subject: Subject) -> Bool {
  @records.get(key) is some(record) and every slot: Slot {
    is_used = earlier.has_used_slot(key, slot) or (step is some(it) and it.draws_on(subject, slot))
    record.used.get(slot) == if is_used { @answers.get(slot) } else { none }
  }
}
