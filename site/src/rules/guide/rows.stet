// Which steps a guide lists, and in what order.
part of guide

// The wording isn't settled when a procedure is added, since an earlier order or item may go.
pub fn Guide.threads(self) -> List<Assignment> { @assignments.map(it => it.as_worded(@orders)) }

pub fn Guide.rows(self) -> List<Row> {
  // Every step that's needed has a row, and so does one that was done before it was ruled out.
  claim every strand in weave.strands(@threads()) {
    was_done = strand.key is :step(_, _, _) and @records.has(strand.key)
    if was_done or not strand.step.is_ruled_out(strand.subject, @answers) {
      any row in result { row.key == strand.key }
    }
  }

  // Nothing else has one, and a row is tied only to the procedures that need it.
  claim every row in result {
    weave.strands(@threads())
        .any(it => it.key == row.key and it.step == row.step and it.subject == row.subject)
      and (not row.step.is_ruled_out(row.subject, @answers)
        or (row.key is :step(_, _, _) and @records.has(row.key)))
  }

  claim every row in result {
    every thread in row.threads {
      weave.strands(@threads()).any(it => it.key == row.key and it.thread == thread)
    }
  }

  claim every row in result {
    if row.step.kind.is_question {
      row.key == :question(row.question().slot())
    } else {
      row.key is :step(_, _, _)
    }
  }

  claim every later in 0..result.size {
    every earlier in 0..later { result[earlier].key != result[later].key }
  }

  // No two rows are questions with the same slot.
  claim every later in 0..result.size {
    every earlier in 0..later {
      (first, second) = (result[earlier].question(), result[later].question())
      not (first.step.kind.is_question
        and second.step.kind.is_question
        and first.slot() == second.slot())
    }
  }

  claim every at in 0..result.size { @is_led_up_to(result, at) }

  proof @leaving_out_keeps_the_order(weave.strands(@threads()))
  weave.weave(weave.strands(@threads()).filter(strand => @needs(strand)))
}

fn Guide.needs(self, strand: Strand) -> Bool {
  not strand.step.is_ruled_out(strand.subject, @answers)
    or (strand.key is :step(_, _, _) and @records.has(strand.key))
}

// Whether a row is below every needed step that's before it in the first procedure to have it.
pub spec fn Guide.is_led_up_to(self, rows: [Row], at: Size) -> Bool {
  require at < rows.size

  rows[at].threads.first() is some(thread)
    and thread < @threads().size
    and every place, step in @threads()[thread].procedure.steps {
      if weave.comes_before(@threads()[thread].procedure, place, rows[at].step)
          and not step.is_ruled_out(@threads()[thread].subject, @answers) {
        any above in 0..at {
          rows[above].key == weave.key_of(@threads()[thread], step)
            and rows[above].threads.has(thread)
        }
      }
    }
}

proof fn Guide.leaving_out_keeps_the_order(self, all: [Strand]) {
  require weave.is_in_order(all, @threads(), Map())
  claim weave.is_in_order(all.filter(strand => @needs(strand)), @threads(), @answers)

  if all.size > 0 { @leaving_out_keeps_the_order(all[..all.size - 1]) }
}
