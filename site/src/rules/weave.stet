// Merges a customer's procedures into one list, in which a shared question has one row.
import ./procedure { Procedure, Step }
import ./wording { Detail }

// Questions about the same detail have the same key, whichever procedure they're in.
pub type Key = question(Detail) | step(procedure: Int, step: Int)

// One step of one procedure. `thread` is that procedure's position among the customer's.
pub data Strand { key: Key, step: Step, thread: Size }

// A shared question has several threads, and takes its wording from the first.
pub data Row { key: Key, step: Step, threads: List<Size> }

pub fn key_of(procedure: Procedure, step: Step) -> Key {
  if step.kind.is_question { :question(step.detail()) } else { :step(procedure.id, step.id) }
}

// Whether a procedure gets as far as its step at `place` without having come to `step`.
pub spec fn comes_before(procedure: Procedure, place: Int, step: Step) -> Bool {
  0 <= place < procedure.steps.size and every at in 0..=place { procedure.steps[at] != step }
}

pub spec fn strand_at(procedures: [Procedure], thread: Size, place: Int) -> Strand {
  require thread < procedures.size and 0 <= place < procedures[thread].steps.size

  step = procedures[thread].steps[place]
  Strand { key: key_of(procedures[thread], step), step, thread }
}

// Whether each strand comes after the needed steps that are before it in its procedure.
pub spec fn is_in_order(
  all: [Strand],
  procedures: [Procedure],
  answers: Map<Detail, Text>,
) -> Bool {
  every at, strand in all {
    strand.thread < procedures.size and every place, step in procedures[strand.thread].steps {
      if comes_before(procedures[strand.thread], place, strand.step)
          and not step.is_ruled_out(answers) {
        any above in 0..at { all[above] == strand_at(procedures, strand.thread, place) }
      }
    }
  }
}

pub fn strands(procedures: [Procedure]) -> List<Strand> {
  claim every thread, procedure in procedures {
    every step in procedure.steps {
      result.has(Strand { key: key_of(procedure, step), step, thread })
    }
  }

  claim every strand in result {
    if strand.step.kind.is_question { strand.key == :question(strand.step.detail()) }
  }

  claim every strand in result {
    strand.thread < procedures.size
      and procedures[strand.thread].steps.has(strand.step)
      and strand.key == key_of(procedures[strand.thread], strand.step)
  }

  claim is_in_order(result, procedures, Map())

  var all = List<Strand>()
  for thread, procedure in procedures {
    for step in procedure.steps {
      all.push(Strand { key: key_of(procedure, step), step, thread })
    }
  }

  all
}

// A shared question stays where it's first needed, so no step comes before one that it relies on.
pub fn weave(all: [Strand]) -> List<Row> {
  // Nothing is there twice, nothing is lost, and nothing is made up.
  claim every later in 0..result.size {
    every earlier in 0..later { result[earlier].key != result[later].key }
  }

  claim every strand in all {
    any row in result { row.key == strand.key and row.threads.has(strand.thread) }
  }

  claim every row in result {
    any strand in all { strand.key == row.key and strand.step == row.step }
  }

  claim every row in result {
    every thread in row.threads {
      any strand in all { strand.key == row.key and strand.thread == thread }
    }
  }

  // The rows are in the order in which they're first needed.
  claim every at, row in result {
    any first, strand in all {
      strand.key == row.key
        and strand.step == row.step
        and row.threads.first() == strand.thread
        and every earlier in 0..first {
          any above in 0..at {
            result[above].key == all[earlier].key and result[above].threads.has(all[earlier].thread)
          }
        }
    }
  }

  var rows = List<Row>()
  for strand in all {
    if rows.find_where(row => row.key == strand.key) is some(at) {
      rows[at].threads.push(strand.thread)
    } else {
      rows.push(Row { key: strand.key, step: strand.step, threads: [strand.thread] })
    }
  }

  rows
}

pub fn Row.shares_thread(self, other: Row) -> Bool { @threads.any(it => other.threads.has(it)) }

// How many times a question would have been asked again, had the procedures been run separately.
pub fn repeats_saved(rows: [Row]) -> Int {
  rows.sum(row => if row.step.kind == :ask { row.threads.size - 1 } else { 0 })
}
