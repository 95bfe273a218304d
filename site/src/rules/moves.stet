// What a move must never do, and that it can be undone. The page calls nothing here.
import ./chat { Chat }
import ./guide { Guide }
import ./orders { Target }
import ./procedure { Step }
import ./records { is_outdated }
import ./subject { Slot, Subject }
import ./turns { Time }
import ./weave { Row }

// It changes no deadline, keeps no promise, and isn't taken for a message from either side.
pub proof fn a_move_sends_nothing(before: Chat, id: Int, from: Subject, target: Target, now: Time) {
  claim if before.after(:move(id, from, target), now) returns chat {
    chat.has_countdowns_of(before)
      and chat.customer_wrote_last() == before.customer_wrote_last()
      and chat.last_answer_at == before.last_answer_at
  }
}

// Any other procedure stays where it is, and none of its steps is begun, forgotten or reopened.
pub proof fn a_move_leaves_the_others(
  before: Guide,
  id: Int,
  from: Subject,
  target: Target,
  at: Size,
  step: Step,
) {
  spec other = before.assignments[at]

  require at < before.assignments.size
  require other.procedure.id != id or not other.subject.overlaps(from)

  claim if before.with_move(id, from, target) returns guide {
    guide.assignments.get(at) == other
      and guide.keeps_progress_of(before, weave.key_of(other, step))
  }
}

// Once it's back, each of its steps is at the stage that it was at, unless a number went meanwhile.
pub proof fn moving_back_undoes_it(before: Guide, at: Size, target: Target, row: Row) {
  spec own = before.assignments[at]
  spec there = before.with_move(own.procedure.id, own.subject, target)
  spec back =
    there.with_move(own.procedure.id, there.assignments[at].subject, :existing(own.subject))

  require at < before.assignments.size and at < there.assignments.size
  require there.assignments[at] != own and back.assignments.get(at) == own
  require back.has_every_answer_of(before)
  require row.key == weave.key_of(own, row.step)

  claim back.stage(row) == before.stage(row)

  spec to = there.assignments[at].subject
  prove there.has_every_answer_of(before) and back.has_every_answer_of(there)
  prove identical(back.answers, before.answers)
  if row.key is :step(id, step, _) {
    prove there.has_carried(before, id, step, own.subject, to)
    prove back.has_carried(there, id, step, to, own.subject)
    carrying_back(before, there, back, own.subject, to, row)
  }
}

proof fn carrying_back(
  before: Guide,
  there: Guide,
  back: Guide,
  from: Subject,
  to: Subject,
  row: Row,
) {
  require identical(back.answers, before.answers)
  require row.key is :step(id, step, item)
    and item == from.filed_under()
    and there.has_carried(before, id, step, from, to)
    and back.has_carried(there, id, step, to, from)
  claim back.stage(row) == before.stage(row)

  spec (a, b) = (from.filed_under(), to.filed_under())
  prove every slot: Slot { slot.traded(b, a).traded(a, b) == slot }
  if before.record(row.key) is some(was) and back.record(row.key) is some(record) {
    prove every slot: Slot { record.used.get(slot) == was.used.get(slot) }
    prove is_outdated(record.used, back.answers) == is_outdated(was.used, before.answers)
  }
}
