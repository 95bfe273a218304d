// Which questions have been put, and which of those are still out.
part of guide

// Whether a question has ever been put, even if it has been answered since.
pub spec fn Guide.was_put(self, key: Key) -> Bool {
  @records.get(key) is some(record) and record.asking != :never_put
}

// Whether a question has been put and not answered since, even if a correction has reopened it.
pub fn Guide.is_unanswered(self, key: Key) -> Bool {
  @records.get(key) is some(record) and record.asking == :unanswered
}

// Whether a question has been put, and still stands as it was put.
pub spec fn Guide.is_out(self, slot: Slot) -> Bool {
  opaque
  @wants(slot) and @is_unanswered(:question(slot)) and not @is_stale(:question(slot))
}

// Whether a procedure still needs the answer to this question.
pub spec fn Guide.wants(self, slot: Slot) -> Bool {
  opaque
  any it in @assignments {
    any step in it.procedure.steps {
      it.asks(step, slot) and not step.is_ruled_out(it.subject, @answers)
    }
  }
}

// Whether the question was put in words that used `other`, or is only for one of its choices.
pub spec fn Guide.depends_on(self, slot: Slot, other: Slot) -> Bool {
  opaque
  (@records.get(:question(slot)) is some(record) and record.used.has(other))
    or any it in @assignments {
      other.subject.covers(it.subject) and any step in it.procedure.steps {
        it.asks(step, slot) and step.only_if?.detail == other.detail
      }
    }
}

// Whether this copy of the procedure `id` has this question.
pub spec fn Guide.is_asked_by(self, id: Int, subject: Subject, slot: Slot) -> Bool {
  opaque
  any it in @assignments {
    it.procedure.id == id
      and it.subject == subject
      and any step in it.procedure.steps { it.asks(step, slot) }
  }
}

pub proof fn Guide.a_question_shown_is_wanted(self, row: Row) {
  require @rows().has(row) and row.step.kind.is_question
  claim row.key is :question(slot) and @wants(slot)

  spec threads = @threads()
  prove any it in threads {
    it.subject == row.subject and it.procedure.steps.has(row.step)
  }

  prove any it in @assignments {
    it.subject == row.subject
      and any step in it.procedure.steps { row.step == Step { ..step, wording: row.step.wording } }
  }
}

pub proof fn Guide.a_question_out_is_awaited(self, slot: Slot) {
  require @is_out(slot)
  claim any row in @rows() { row.key == :question(slot) and @stage(row) == :awaiting }

  prove any strand in weave.strands(@threads()) {
    strand.key == :question(slot) and not strand.step.is_ruled_out(strand.subject, @answers)
  }
}
