// Events and keys for a chat's first order and item, for the tests of the rules to share.
import ./assignment { assignment_for }
import ./chat { Event }
import ./procedure { Procedure }
import ./subject { Subject, first_item, first_slot }
import ./weave { Key }
import ./wording { Detail }

pub const the_item = Subject.item(first_item)

pub fn assigning(procedure: Procedure) -> Event { :assign(procedure, :existing(the_item)) }

pub fn dropping(procedure: Procedure) -> Event {
  :drop(procedure.id, assignment_for(procedure).subject)
}

pub fn answering(detail: Detail, text: Text) -> Event { :answer(first_slot(detail), text) }

pub fn question_key(detail: Detail) -> Key { :question(first_slot(detail)) }

pub fn step_key(procedure: Int, step: Int) -> Key { :step(procedure, step, first_item) }
