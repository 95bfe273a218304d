// A chat's own copy of a procedure, and the order or item that it's for.
import ./orders { Orders }
import ./procedure { Procedure, Step }
import ./subject { Item, Slot, Subject, first_item }

pub data Assignment { procedure: Procedure, subject: Subject }

// The copy that serves `item`, which is for all of its order or the customer if it asks no less.
pub fn assignment_for(procedure: Procedure, item: Item = first_item) -> Assignment {
  Assignment { procedure, subject: Subject.item(item).widened(procedure.scope()) }
}

// Whether this step of the procedure is the question for `slot`.
pub spec fn Assignment.asks(self, step: Step, slot: Slot) -> Bool {
  step.kind.is_question and step.slot(@subject) == slot
}

// Whether the two are copies of one procedure that would do the same work.
pub fn Assignment.repeats(self, other: Assignment) -> Bool {
  @procedure.id == other.procedure.id and @subject.overlaps(other.subject)
}

// With each question in the wording that its order or item is asked in.
pub fn Assignment.as_worded(self, orders: Orders) -> Assignment {
  steps =
    @procedure.steps.map(step => Step { ..step, wording: wording_for(step, @subject, orders) })
  Assignment { procedure: Procedure { ..@procedure, steps }, subject: @subject }
}

fn wording_for(step: Step, subject: Subject, orders: Orders) -> Text {
  is_again = not step.second_wording.is_blank() and orders.is_later(subject.widened(step.scope))
  if is_again { step.second_wording } else { step.wording }
}
