// Events, keys and chats for the tests of the rules to share. Each is for a chat's first order and
// item, unless its name says otherwise.
import ./assignment { assignment_for }
import ./chat { Chat, Event }
import ./procedure { Procedure }
import ./subject { Slot, Subject, first_item, first_slot }
import ./weave { Key }
import ./wording { Detail }

pub const the_item = Subject.item(first_item)
pub const first_order = Subject.order(1)
pub const second_order = Subject.order(2)

pub fn assigning(procedure: Procedure) -> Event { :assign(procedure, :existing(the_item)) }

pub fn dropping(procedure: Procedure) -> Event {
  :drop(procedure.id, assignment_for(procedure).subject)
}

pub fn answering(detail: Detail, text: Text) -> Event { :answer(first_slot(detail), text) }

pub fn answering_second(detail: Detail, text: Text) -> Event {
  :answer(Slot { detail, subject: second_order }, text)
}

pub fn question_key(detail: Detail) -> Key { :question(first_slot(detail)) }

pub fn step_key(procedure: Int, step: Int) -> Key { :step(procedure, step, first_item) }

pub fn after_all(before: Chat, events: [Event]) -> Chat {
  var chat = before
  for event in events { chat.apply(event, 0) }
  chat
}

// Maya's chat, in which everything happens at 0:00.
pub fn chat_after(events: [Event]) -> Chat { after_all(Chat(1, "Maya", 0), events) }

// How a drawn number chooses among whatever can be done.
pub fn one_of<T: Copy + Owned>(all: [T], pick: Int) -> T? {
  if all.is_empty() { none } else { all[pick % all.size] }
}
