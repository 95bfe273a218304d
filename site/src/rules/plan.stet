// A guide as the agent sees it: each row, how far it has got, and whether it can be done now.
import ./answers { answer_for }
import ./guide { Guide, Stage }
import ./weave { Row }
import ./wording

pub data Entry { row: Row, stage: Stage, is_ready: Bool }

// A step waits only for its own procedures, so one can go on while another waits for an answer.
pub fn plan(guide: Guide) -> List<Entry> {
  claim result.map(entry => entry.row) == guide.rows()
  claim every entry in result { entry.stage == guide.stage(entry.row) }

  // A step is ready exactly when it has every answer that it uses, and nothing above it in any of
  // its procedures is left undone.
  claim every at, entry in result {
    has_answers = every detail in entry.row.step.uses() {
      answer_for(guide.answers, entry.row.subject, detail) is not none
    }

    is_held_up = any above in 0..at {
      result[above].stage != :done and are_tied(result[above].row, entry.row)
    }

    entry.is_ready == (has_answers and not is_held_up)
  }

  rows = guide.rows()
  List.filled_by(rows.size, at => Entry {
    row: rows[at],
    stage: guide.stage(rows[at]),
    is_ready: can_start(guide, rows[at], rows[..at]),
  })
}

spec fn are_tied(a: Row, b: Row) -> Bool {
  any thread in a.threads { b.threads.has(thread) }
}

fn can_start(guide: Guide, row: Row, before: [Row]) -> Bool {
  row.step.uses().all(detail => answer_for(guide.answers, row.subject, detail) is not none)
    and before.all(other => not other.shares_thread(row) or guide.stage(other) == :done)
}

// Whether there's something for the agent to do here, right now.
pub fn Entry.is_actionable(self) -> Bool {
  claim result == match @stage {
    :to_do | :reopened => @is_ready
    :awaiting | :done => false
    :obsolete => true
  }

  @stage == :obsolete or (@is_ready and @stage is :to_do | :reopened)
}

pub fn Entry.is_open_again(self) -> Bool { @stage is :reopened | :obsolete }

// Her clock never runs for a reply that she couldn't copy for want of an answer.
pub proof fn a_ready_step_has_no_empty_blank(guide: Guide, entry: Entry) {
  require plan(guide).has(entry) and entry.is_ready
  claim every part in wording.fill(
    entry.row.step.full_wording(),
    guide.answers_for(entry.row.subject),
  ) {
    part is not :missing(_)
  }
}

// No step can be done out of turn: if one is ready, then every needed step before it in its
// procedure is done. A shared question goes by the first procedure that has it.
pub proof fn no_step_jumps_ahead(guide: Guide, at: Size, thread: Size, place: Size) {
  spec entries = plan(guide)
  spec all = guide.threads()

  require at < entries.size and entries[at].is_ready and entries[at].row.threads.first() == thread
  require thread < all.size
  require weave.comes_before(all[thread].procedure, place, entries[at].row.step)
  require not all[thread].procedure.steps[place].is_ruled_out(all[thread].subject, guide.answers)

  claim any entry in entries {
    entry.row.key == weave.strand_at(all, thread, place).key and entry.stage == :done
  }

  spec rows = guide.rows()
  prove every i in 0..entries.size { entries[i].row == rows[i] }
  prove guide.is_led_up_to(rows, at)
  prove every above in 0..at {
    if rows[above].threads.has(thread) {
      are_tied(entries[above].row, entries[at].row) and entries[above].stage == :done
    }
  }
}
