import ./procedure { Step }
import ./events { answering, assigning, chat_after, dropping, question_key, step_key, the_item }
import ./samples { parcel, returns }

const tracing = Topic { title: "Parcel", subject: the_item }
const hold = step_key(2, 2)
const report = step_key(2, 4)

// Maya has both procedures, and has given her order number.
fn started() -> Chat {
  chat_after([assigning(returns), assigning(parcel), answering("order", "1001")])
}

fn Chat.actionable(self) -> List<Text> {
  plan(@guide).filter(entry => entry.is_actionable()).map(entry => entry.row.step.title)
}

fn Chat.times(self, now: Time) -> (Int, Int) {
  (@turns.time_of(:agent, now), @turns.time_of(:customer, now))
}

test "one procedure can go on while another waits for an answer" {
  var chat = started()
  expect chat.actionable() == ["Remedy", "Hold"]
  chat.apply(:carry_out(question_key("remedy")), 0)
  expect chat.actionable() == ["Hold"]

  // A step can't jump ahead of those before it.
  chat.apply(:carry_out(step_key(1, 4)), 0)
  expect chat.entry(step_key(1, 4))?.stage == :to_do
}

test "a reply can't go out again until the lookup that it quotes has been checked" {
  var chat = started()
  for event in [Event.carry_out(hold), answering("tracking", "T-1"), :carry_out(report)] {
    chat.apply(event, 0)
  }

  chat.apply(answering("order", "1002"), 0)
  expect chat.actionable() == ["Remedy", "Tracking"]
  chat.apply(:let_stand(report), 0)
  chat.apply(answering("tracking", "T-2"), 0)
  expect chat.actionable() == ["Remedy", "Report"]
}

test "the wait for an answer is the customer's, even if the agent works meanwhile" {
  var chat = started()
  chat.apply(:carry_out(question_key("remedy")), 10)
  chat.apply(:carry_out(hold), 20)
  chat.apply(answering("tracking", "T-1"), 50)
  chat.apply(answering("order", "1002"), 70)
  chat.apply(answering("remedy", "Refund"), 300)
  expect chat.times(305) == (15, 290)
}

test "a correction that reopens the only question out ends the wait, until she puts it again" (
  is_put_again: Bool,
) {
  var chat = started()
  remedy = question_key("remedy")
  chat.apply(:carry_out(remedy), 10)
  chat.apply(answering("name", "Maia"), 30)
  expect chat.turns.party == :agent and chat.actionable().has("Remedy")
  chat.apply(if is_put_again { :carry_out(remedy) } else { :let_stand(remedy) }, 35)
  expect chat.times(100) == (15, 85)
}

test "removing the procedure of the only question out ends the wait, until it's added again" {
  var chat = started()
  chat.apply(:carry_out(question_key("remedy")), 10)
  chat.apply(dropping(parcel), 20)
  chat.apply(dropping(returns), 30)
  chat.apply(assigning(returns), 35)
  expect chat.times(100) == (15, 85)
}

test "a shared question stays out while any of its procedures is left" {
  var chat = Chat(1, "Maya", 0)
  for procedure in [returns, parcel] { chat.apply(assigning(procedure), 0) }
  chat.apply(:carry_out(question_key("order")), 10)
  chat.apply(dropping(returns), 30)
  expect chat.times(100) == (10, 90)
}

test "a correction that rules out the only question out ends the wait" {
  var chat = started(), procedure = Procedure { ..email, steps: [samples.remedy] + email.steps }
  procedure.steps[1].only_if = returns.steps[2].only_if
  for event in [assigning(procedure), answering("remedy", "Refund")] { chat.apply(event, 0) }
  chat.apply(:carry_out(question_key("email")), 10)
  chat.apply(answering("remedy", "Exchange"), 30)
  expect chat.times(100) == (80, 20) and chat.entry(question_key("email")) is none
}

const email = Procedure {
  ..parcel,
  id: 3,
  steps: [Step { id: 1, kind: :ask, title: "Email", wording: "", scope: :customer }],
}

// Remedy and Email are both out.
fn asked_twice() -> Chat {
  var chat = started()
  chat.apply(assigning(email), 0)
  for detail in ["remedy", "email"] { chat.apply(:carry_out(question_key(detail)), 0) }
  chat
}

test "with two questions out, the first answer begins the wait if there's a step to do" {
  var chat = asked_twice()
  chat.apply(answering("email", "maya@example.com"), 30)
  chat.apply(answering("remedy", "Refund"), 50)
  expect chat.times(60) == (30, 30) and chat.waiting_since() == 30
}

test "with two questions out and no step to do, one answer leaves the turn with the customer" {
  var chat = asked_twice()
  chat.apply(dropping(parcel), 0)
  chat.apply(answering("email", "maya@example.com"), 30)
  chat.apply(answering("remedy", "Refund"), 50)
  expect chat.times(60) == (10, 50) and chat.waiting_since() == 50
}

test "a customer who answered last is waiting again as soon as there's a step to do" {
  var chat = asked_twice()
  chat.apply(dropping(parcel), 0)
  chat.apply(answering("email", "maya@example.com"), 30)
  chat.apply(assigning(parcel), 50)
  expect chat.times(60) == (10, 50) and chat.waiting_since() == 50
}

test "a question that's repeated stays the customer's, though a step turns up" {
  var chat = asked_twice()
  chat.apply(dropping(parcel), 0)
  chat.apply(answering("email", "maya@example.com"), 30)
  chat.apply(:copy_again(question_key("remedy")), 40)
  chat.apply(assigning(parcel), 50)
  expect chat.times(60) == (0, 60) and chat.waiting_since() == 30
}

test "repeating a question ends the turn that an answer gave her, and keeps no promise" {
  var chat = asked_twice()
  chat.apply(:promise(none, 5), 0)
  chat.apply(answering("email", "maya@example.com"), 30)

  // A tab may still show the one that has been answered as out.
  expect chat.after(:copy_again(question_key("email")), 35) == chat
  chat.apply(:copy_again(question_key("remedy")), 40)
  expect chat.times(60) == (10, 50) and chat.waiting_since() == 40
  expect chat.open_promises().size == 1 and chat.open_step() == "Hold"
}

test "a press after an answer keeps the wait, and the turn even with no step to do" {
  var chat = asked_twice()
  chat.apply(answering("email", "maya@example.com"), 30)
  chat.apply(:customer_wrote, 40)
  chat.apply(dropping(parcel), 50)
  expect chat.times(60) == (30, 30) and chat.waiting_since() == 30
}

test "a customer who writes twice has waited since the first time" {
  var chat = started()
  chat.apply(:agent_asked, 5)
  chat.apply(:customer_wrote, 20)
  chat.apply(:customer_wrote, 40)
  expect chat.waiting_since() == 20
}

test "a correction ends a wait by hand only if it makes work" {
  var chat = started()
  chat.apply(:carry_out(hold), 0)
  chat.apply(answering("tracking", "T-1"), 0)
  chat.apply(:agent_asked, 0)
  chat.apply(answering("name", "Maia"), 10)
  expect chat.turns.party == :customer
  chat.apply(answering("order", "1002"), 20)
  expect chat.turns.party == :agent

  // A step that was reopened already isn't new work.
  chat.apply(:agent_asked, 30)
  chat.apply(answering("name", "Maya"), 40)
  expect chat.turns.party == :customer
}

test "a promise is kept by the next reply about its own procedure" {
  var chat = started()
  chat.apply(:carry_out(hold), 10)
  chat.apply(:promise(none, 5), 15)
  chat.apply(:carry_out(question_key("remedy")), 20)
  chat.apply(answering("tracking", "T-1"), 30)
  expect chat.open_promises() == [Promise { topic: tracing, made: 10, due: 130 }]
  chat.apply(:carry_out(report), 40)
  expect chat.promises.map(promise => promise.kept else 0) == [40, 20]
}

test "asking for more time replaces the countdown" {
  var chat = started()
  chat.apply(:carry_out(hold), 0)
  chat.apply(:promise(tracing, 2), 100)
  expect chat.open_promises().map(promise => promise.due) == [220]
}

test "a promise is late only by the agent's own time" {
  var chat = started()
  chat.apply(:carry_out(hold), 0)
  chat.apply(:carry_out(question_key("remedy")), 60)
  expect chat.promises[0].lateness(chat.turns, 500) == 0
  chat.apply(:customer_wrote, 500)
  chat.apply(:check_back(tracing), 507)
  expect chat.promises[0].lateness(chat.turns, 900) == 7
}

fn Chat.open_step(self) -> Text { @next_step()?.row.step.title else "" }

test "any answer but a correction opens a step that can be done, until she sends a reply" {
  var chat = started()
  chat.apply(assigning(email), 0)
  chat.apply(:carry_out(question_key("remedy")), 0)
  expect chat.open_step() == "Remedy"
  expect chat.after(answering("order", "1002"), 0).open_step() == "Remedy"
  for detail in ["email", "tracking"] {
    expect chat.after(answering(detail, "x"), 0).open_step() == "Hold"
  }

  chat.apply(answering("tracking", "T-1"), 0)
  expect chat.after(:promise(none, 1), 0).open_step() == "Remedy"

  // With nothing left to do, it's the question that's out.
  for event in [dropping(parcel), answering("email", "x")] { chat.apply(event, 0) }
  expect chat.open_step() == "Remedy"
}
