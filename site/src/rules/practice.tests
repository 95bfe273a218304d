import ./one_order { answering, assigning }
import ./queue

const start = 1000

test "a practice shift begins with every kind of wait" {
  var practice = Practice {}, desk = Desk()
  expect practice.start(edit desk, start) == 1
  expect queue.queue(desk.chats, start).map(place => (place.chat, place.need, place.time - start))
    == [(1, :reply, -26), (4, :reply, -4), (2, :promise_ahead, 80), (3, :nothing, -10)]
}

test "a customer answers once, at their own pace" {
  var practice = Practice {}, desk = Desk()
  _ = practice.start(edit desk, start)
  item = prepared_item()
  expect not practice.has_news(desk, start + 14) and practice.scenes[3].hint(item) is none
  expect practice.has_news(desk, start + 15)
  for now in [start + 15, start + 99] { practice.play(edit desk, now) }
  expect practice.scenes[3].hint(item) == "blue teapot" and practice.scenes[3].messages.size == 5
  expect desk.chats[2].turns.party == :agent
}

fn prepared_item() -> Step { customers.all[2].procedures[0].steps[1] }

test "ending the practice leaves the real chats and their figures" {
  var practice = Practice {}, desk = Desk()
  _ = practice.start(edit desk, start)
  for name in ["Real", "Finished"] { _ = desk.open(name, start) }
  for id in [2, 6] { _ = desk.wrap_up(id, start) }
  practice.end(edit desk)
  expect desk.chats.map(chat => chat.name()) == ["Real"]
  expect desk.finished.map(summary => summary.name) == ["Finished"]
}

test "a made-up answer that a real customer has is left for the agent to deal with" {
  var practice = Practice {}, desk = Desk()
  real = desk.open("Real", 0)
  desk.apply(real, assigning(customers.all[1].procedures[0]), 0)
  desk.apply(real, answering("order number", "51877"), 0)
  _ = desk.wrap_up(real, 0)
  ben = practice.start(edit desk, start) + 1
  expect desk.chat(ben)?.next_step()?.stage == :awaiting
  expect practice.scenes[ben].messages.map(it => it.speaker) == [:customer, :agent]
}
