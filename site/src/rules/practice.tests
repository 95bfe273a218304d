import ./events { answering, assigning, the_item }
import ./prepared
import ./queue

const start = 1000

test "a practice shift begins with every kind of wait" {
  var practice = Practice {}, desk = Desk()
  expect practice.start(edit desk, start) == 1
  expect queue.queue(desk.chats, start).map(place => (place.chat, place.need, place.time - start))
    == [(1, :reply, -26), (4, :reply, -4), (2, :promise_ahead, 80), (3, :nothing, -10)]
}

test "a customer answers once, at their own pace" {
  var practice = Practice {}, desk = Desk()
  _ = practice.start(edit desk, start)
  item = prepared_item()
  expect not practice.has_news(desk, start + 14)
    and practice.scenes[3].hint(desk.chats[2], item) is none
  expect practice.has_news(desk, start + 15)
  for now in [start + 15, start + 99] { practice.play(edit desk, now) }
  expect practice.scenes[3].hint(desk.chats[2], item) == "blue teapot"
    and practice.scenes[3].messages.size == 5
  expect desk.chats[2].turns.party == :agent
}

fn prepared_item() -> Question {
  Question { step: customers.all[2].procedures[0].steps[1], subject: the_item }
}

test "ending the practice leaves the real chats and their figures" {
  var practice = Practice {}, desk = Desk()
  _ = practice.start(edit desk, start)
  for name in ["Real", "Finished"] { _ = desk.open(name, start) }
  for id in [2, 6] { _ = desk.wrap_up(id, start) }
  practice.end(edit desk)
  expect desk.chats.map(chat => chat.name()) == ["Real"]
  expect desk.finished.map(summary => summary.name) == ["Finished"]
}

test "a made-up answer that a real customer has is left for the agent to deal with" {
  var practice = Practice {}, desk = Desk()
  real = desk.open("Real", 0)
  desk.apply(real, assigning(customers.all[1].procedures[0]), 0)
  desk.apply(real, answering("order number", "51877"), 0)
  _ = desk.wrap_up(real, 0)
  ben = practice.start(edit desk, start) + 1
  expect desk.chat(ben)?.next_step()?.stage == :awaiting
  expect practice.scenes[ben].messages.map(it => it.speaker) == [:customer, :agent]
}

test "a customer gives another order a number of its own, once they're asked for it" {
  var practice = Practice {}, desk = Desk()
  _ = practice.start(edit desk, start)
  number = Question { step: customers.all[1].procedures[0].steps[0], subject: :order(2) }
  for (id, name) in [(2, "Ben"), (3, "Priya")] {
    desk.apply(id, :assign(prepared.cancel, :new_order), start + 30 * id)
    expect practice.scenes[id].hint(desk.chats[id - 1], number) is none
    desk.apply(id, :carry_out(:question(number.slot())), start + 30 * id)
    practice.play(edit desk, start + 30 * id + 25)
    expect practice.scenes[id].hint(desk.chats[id - 1], number) == "{name}'s order number 2"
    desk.apply(id, :answer(number.slot(), "{name}'s order number 2"), start + 30 * id + 25)
  }
}
