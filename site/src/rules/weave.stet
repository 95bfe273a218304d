// Merges a customer's procedures into one list, in which a shared question has one row.
import ./answers { Answers }
import ./assignment { Assignment }
import ./procedure { Procedure, Question, Step }
import ./subject { Item, Slot, Subject }

// Questions with the same slot have the same key, whichever procedure they're in.
pub type Key = question(Slot) | step(procedure: Int, step: Int, item: Item)

// One step of a procedure for `subject`. `thread` is that procedure's position in the chat.
pub data Strand { key: Key, step: Step, subject: Subject, thread: Size }

// A shared question has several threads, and takes its wording and its subject from the first.
pub data Row { key: Key, step: Step, subject: Subject, threads: List<Size> }

pub fn key_of(assignment: Assignment, step: Step) -> Key {
  if step.kind.is_question { return :question(step.slot(assignment.subject)) }
  :step(assignment.procedure.id, step.id, assignment.subject.filed_under())
}

// Whether a procedure gets as far as its step at `place` without having come to `step`.
pub spec fn comes_before(procedure: Procedure, place: Int, step: Step) -> Bool {
  0 <= place < procedure.steps.size and every at in 0..=place { procedure.steps[at] != step }
}

pub spec fn strand_at(assignments: [Assignment], thread: Size, place: Int) -> Strand {
  require thread < assignments.size and 0 <= place < assignments[thread].procedure.steps.size

  step = assignments[thread].procedure.steps[place]
  Strand {
    key: key_of(assignments[thread], step),
    step,
    subject: assignments[thread].subject,
    thread,
  }
}

// Whether each strand comes after the needed steps that are before it in its procedure.
pub spec fn is_in_order(all: [Strand], assignments: [Assignment], answers: Answers) -> Bool {
  every at, strand in all {
    strand.thread < assignments.size
      and every place, step in assignments[strand.thread].procedure.steps {
        if comes_before(assignments[strand.thread].procedure, place, strand.step)
            and not step.is_ruled_out(assignments[strand.thread].subject, answers) {
          any above in 0..at { all[above] == strand_at(assignments, strand.thread, place) }
        }
      }
  }
}

pub fn strands(assignments: [Assignment]) -> List<Strand> {
  claim every thread, assignment in assignments {
    every step in assignment.procedure.steps {
      result.has(Strand {
        key: key_of(assignment, step),
        step,
        subject: assignment.subject,
        thread,
      })
    }
  }

  claim every strand in result {
    if strand.step.kind.is_question { strand.key == :question(strand.step.slot(strand.subject)) }
  }

  claim every strand in result {
    strand.thread < assignments.size
      and assignments[strand.thread].procedure.steps.has(strand.step)
      and strand.subject == assignments[strand.thread].subject
      and strand.key == key_of(assignments[strand.thread], strand.step)
  }

  claim every strand in result {
    if strand.key is :question(slot) { slot.subject.covers(strand.subject) }
  }

  claim is_in_order(result, assignments, Map())

  var all = List<Strand>()
  for thread, assignment in assignments {
    for step in assignment.procedure.steps {
      all.push(Strand { key: key_of(assignment, step), step, subject: assignment.subject, thread })
    }
  }

  all
}

// A shared question stays where it's first needed, so no step comes before one that it relies on.
pub fn weave(all: [Strand]) -> List<Row> {
  // Nothing is there twice, nothing is lost, and nothing is made up.
  claim every later in 0..result.size {
    every earlier in 0..later { result[earlier].key != result[later].key }
  }

  claim every strand in all {
    any row in result { row.key == strand.key and row.threads.has(strand.thread) }
  }

  claim every row in result {
    any strand in all {
      strand.key == row.key and strand.step == row.step and strand.subject == row.subject
    }
  }

  claim every row in result {
    every thread in row.threads {
      any strand in all { strand.key == row.key and strand.thread == thread }
    }
  }

  // The rows are in the order in which they're first needed.
  claim every at, row in result {
    any first, strand in all {
      strand.key == row.key
        and strand.step == row.step
        and strand.subject == row.subject
        and row.threads.first() == strand.thread
        and every earlier in 0..first {
          any above in 0..at {
            result[above].key == all[earlier].key and result[above].threads.has(all[earlier].thread)
          }
        }
    }
  }

  var rows = List<Row>()
  for strand in all {
    if rows.find_where(row => row.key == strand.key) is some(at) {
      rows[at].threads.push(strand.thread)
    } else {
      rows.push(Row {
        key: strand.key,
        step: strand.step,
        subject: strand.subject,
        threads: [strand.thread],
      })
    }
  }

  rows
}

pub fn Row.question(self) -> Question { Question { step: @step, subject: @subject } }

// What the row is for. A shared question may be about more than its first procedure is.
pub fn Row.about(self) -> Subject {
  if @key is :question(slot) { slot.subject } else { @subject }
}

pub fn Row.shares_thread(self, other: Row) -> Bool { @threads.any(it => other.threads.has(it)) }

// How many times a question would have been asked again, had the procedures been run separately.
pub fn repeats_saved(rows: [Row]) -> Int {
  rows.sum(row => if row.step.kind == :ask { row.threads.size - 1 } else { 0 })
}
