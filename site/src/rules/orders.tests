import ./chat { Chat, Event }
import ./guide { Stage }
import ./events { answering, answering_second, assigning, chat_after, dropping, question_key }
import ./events { second_order, the_item }
import ./plan { plan }
import ./prepared { cancel, damage, new_address, parcel, returns, sign_in }
import ./procedure { Procedure }
import ./subject { Slot, first_slot }

const second_number = Slot { detail: "order number", subject: second_order }

fn Chat.subjects(self) -> List<Subject> { @guide.assignments.map(it => it.subject) }

test "a procedure is there once for each item, for each order, or just once" {
  var chat =
    chat_after([assigning(returns), :assign(returns, :new_item(1)), :assign(damage, :new_order)])
  items = chat.guide.orders.items.map(item => Subject.item(item))
  expect chat.guide.openings(returns) == items[2..] and chat.guide.openings(damage) == items[..2]
  expect chat.guide.openings(parcel) == [:order(1), :order(3)]
  expect chat.guide.openings(sign_in) == [:customer]

  for item in items {
    for procedure in [returns, parcel, sign_in] {
      chat.apply(:assign(procedure, :existing(item)), 0)
    }
  }

  expect chat.subjects()[3..] == [:order(1), :customer, items[2], :order(3)]
  expect [returns, parcel, sign_in].all(procedure => chat.guide.openings(procedure).is_empty())
}

test "an order or item with no procedure and no answer goes, and one with either stays" {
  var chat =
    chat_after([assigning(returns), :assign(parcel, :new_order), :assign(cancel, :new_order)])
  chat.apply(answering_second("order number", "50112"), 0)
  chat.apply(:assign(returns, :new_item(1)), 0)
  expect chat.guide.orders.items.size == 4
  for it in copy chat.guide.assignments[1..] { chat.apply(:drop(it.procedure.id, it.subject), 0) }
  expect chat.guide.orders.items == [first_item, Item { order: 2, number: 1 }]
  chat.apply(dropping(returns), 0)
  expect chat.guide.orders.ids() == [2]
}

test "another order or item takes the place of one that nothing is for" {
  chat = chat_after([
    assigning(sign_in),
    :assign(new_address, :new_order),
    :assign(returns, :new_item(2)),
  ])
  expect chat.guide.orders.items == [Item { order: 2, number: 3 }]
}

test "the only order remembers what was asked, and a new one has been asked nothing" {
  var chat = chat_after([assigning(parcel), :assign(parcel, :new_order)])
  for key in [question_key("order number"), :question(second_number)] {
    chat.apply(:carry_out(key), 0)
  }

  for event in [
    Event.drop(parcel.id, second_order),
    dropping(parcel),
    assigning(parcel),
    :assign(parcel, :new_order),
  ] {
    chat.apply(event, 0)
  }

  numbers = plan(chat.guide).filter(entry => entry.row.step.title == "Order number")
  expect numbers.map(entry => entry.stage) == [:awaiting, :to_do]
}

test "a tab that still shows an order that has gone can't add to it or answer for it" {
  before =
    chat_after([assigning(returns), :assign(parcel, :new_order), :drop(parcel.id, second_order)])
  for event in [
    Event.assign(cancel, :existing(second_order)),
    :assign(damage, :new_item(2)),
    answering_second("order number", "50112"),
  ] {
    expect before.after(event, 0) == before
  }
}

test "a chat keeps what it first had for a question, even once that procedure is removed" {
  var edited = parcel
  edited.steps[1].scope = :item
  chat = chat_after([
    assigning(parcel),
    dropping(parcel),
    assigning(edited),
    :assign(edited, :new_order),
  ])
  expect chat.subjects() == [:order(1), second_order]
  expect chat.guide.rows().count(row => row.step.title == "Address") == 1
}

test "what was done is remembered when an edit has made its procedure narrower" {
  var edited = parcel
  edited.steps.push(returns.steps[2])
  edited.steps[8].id = 9
  var chat =
    chat_after([assigning(parcel), answering("order number", "1"), answering("address", "2")])
  for event in [Event.carry_out(chat.guide.rows()[2].key), dropping(parcel), assigning(edited)] {
    chat.apply(event, 0)
  }

  expect chat.subjects() == [the_item] and plan(chat.guide)[2].stage == :done
}

fn Chat.wordings(self, title: Str) -> List<Text> {
  @guide.rows().filter(row => row.step.title == title).map(row => row.step.wording)
}

test "the second wording is for a later order, or a later item of the same order" {
  (number, item) = (returns.steps[0], returns.steps[2])
  var chat = chat_after([
    assigning(returns),
    :assign(returns, :new_order),
    :assign(damage, :new_item(2)),
    :assign(parcel, :new_order),
  ])
  expect chat.wordings("Order number")
    == [number.wording, number.second_wording, number.second_wording]
  expect chat.wordings("Item") == [item.wording, item.wording, item.second_wording]
  expect chat.wordings("Remedy") == List.filled(3, returns.steps[3].wording)

  // The second becomes the first.
  for it in copy chat.guide.assignments[..2] { chat.apply(:drop(returns.id, it.subject), 0) }
  expect chat.wordings("Order number") == [number.wording, number.second_wording]
  expect chat.wordings("Item") == [item.wording]
}

test "a question is reopened by the answers in the wording that it was put in" {
  var edited = returns
  edited.steps[2].second_wording = "What else, [name]?"
  var chat =
    chat_after([assigning(edited), :assign(edited, :new_item(1)), answering("order number", "1")])
  for item in copy chat.guide.orders.items {
    chat.apply(:answer(Slot { detail: "item", subject: :item(item) }, "mug"), 0)
  }

  for (detail, stages) in [
    ("order number", [Stage.reopened, :done]),
    ("name", [Stage.done, :reopened]),
  ] {
    entries = plan(chat.after(answering(detail, "2"), 0).guide)
    expect entries.filter(it => it.row.step.title == "Item").map(it => it.stage) == stages
  }
}

test "checking back or asking for more time is for one copy's promise, whose steps come first" {
  var chat = chat_after([
    assigning(parcel),
    :assign(parcel, :new_order),
    answering("order number", "1"),
    answering_second("order number", "2"),
    answering("address", "3"),
  ])
  holds = chat.guide.rows().filter(row => row.step.kind == :promise)
  for hold in holds { chat.apply(:carry_out(hold.key), 0) }
  (first, second) = (copy chat.promises[0].topic, copy chat.promises[1].topic)
  chat.apply(:promise(second, 5), 10)
  expect chat.open_promises().map(it => it.due) == [120, 310]
  chat.apply(:check_back(first), 20)
  expect chat.open_promises().map(it => it.topic) == [second]
  expect chat.next_step()?.row.subject == second_order
}

// Maya's return and her parcel are for two orders, which turn out to have the same number.
fn twins(returning: Procedure, tracing: Procedure) -> Chat {
  chat_after([
    assigning(returning),
    :assign(tracing, :new_order),
    answering_second("order number", "ab 48231"),
    answering("order number", "AB48231"),
    answering("email", "maya@example.com"),
  ])
}

test "an order with no procedure goes if all that it has is another order's number" {
  chat = twins(returns, parcel)
  gone = chat.after(:drop(parcel.id, second_order), 0)
  expect gone.guide.orders.ids() == [1]
  expect gone.guide.answers.values() == ["Maya", "AB48231", "maya@example.com"]
  expect chat.after(dropping(returns), 0).guide.orders.ids() == [2]

  // A tab that still shows its number can't bring that back.
  expect gone.after(answering_second("order number", "50112"), 0) == gone

  // Another answer keeps it, whether that's about the order or one of its items.
  for events in [
    [answering("item", "kettle"), dropping(returns)],
    [answering_second("tracking number", "T-1"), :drop(3, second_order)],
  ] {
    expect chat.after(events[0], 0).after(events[1], 0).guide.orders.ids() == [1, 2]
  }
}

test "such an order waits for a removal, and the earlier of two stays" {
  var chat = twins(returns, parcel)
  chat.apply(answering_second("order number", "50112"), 0)
  for event in [Event.drop(parcel.id, second_order), dropping(returns), assigning(sign_in)] {
    chat.apply(event, 0)
  }

  for event in [answering_second("order number", "AB48231"), :assign(cancel, :new_order)] {
    chat.apply(event, 0)
    expect chat.guide.orders.ids()[..2] == [1, 2]
  }

  chat.apply(dropping(sign_in), 0)
  expect chat.guide.orders.ids() == [1, 3]
}

test "a number stays guarded when the only order that had it ticked goes" {
  var unticked = returns
  unticked.steps[0].is_ticked = false
  var chat = twins(unticked, parcel)
  chat.overrule_answer(second_number, [7])
  chat.apply(:drop(parcel.id, second_order), 0)
  expect chat.guide.orders.ids() == [1] and chat.guide.is_guarded(first_slot("order number"))
  expect chat.overruled.answers.is_empty()
}

test "a shared question that was put with the number that goes then depends on the one that stays" {
  var tracing = parcel
  tracing.steps[1].wording = "Where should order [order number] go?"
  var chat = twins(returns, tracing)
  for event in [
    answering("address", "4 Mill Lane"),
    assigning(new_address),
    :drop(parcel.id, second_order),
  ] {
    chat.apply(event, 0)
  }

  address = question_key("address")
  expect chat.guide.orders.ids() == [1] and chat.entry(address)?.stage == :done
  expect chat.after(answering("order number", "AB48213"), 0).entry(address)?.stage == :reopened
}
