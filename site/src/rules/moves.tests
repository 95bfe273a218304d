// Moving a procedure to another order or item.
import ./chat { Chat, Event }
import ./guide { Stage }
import ./events { after_all, answering, answering_second, assigning, chat_after, dropping }
import ./events { first_order, question_key, second_order, step_key, the_item }
import ./orders { Target }
import ./plan { plan }
import ./prepared { cancel, damage, new_address, parcel, returns, sign_in }
import ./procedure { Procedure, Step }
import ./promise { Topic }
import ./subject { Item, Subject }
import ./weave { Key }

fn to_second(procedure: Procedure) -> Event {
  :move(procedure.id, first_order, :existing(second_order))
}

fn to_first(procedure: Procedure) -> Event {
  :move(procedure.id, second_order, :existing(first_order))
}

// Of a procedure's replies and tasks.
fn Chat.stages(self, procedure: Procedure) -> List<Stage> {
  plan(@guide)
    .filter(it => it.row.key is :step(id, _, _) and id == procedure.id)
    .map(it => it.stage)
}

test "a procedure is offered each place that hasn't got it, and new ones" {
  guide = chat_after([
    assigning(returns),
    :assign(parcel, :new_order),
    :assign(returns, :new_item(1)),
    :assign(damage, :existing(the_item)),
    :assign(parcel, :new_order),
    assigning(sign_in),
  ]).guide

  items = [
    Item { order: 1, number: 3 },
    Item { order: 2, number: 1 },
    Item { order: 4, number: 1 },
  ].map(item => Target.existing(:item(item)))
  fresh: List<Target> = [:new_item(1), :new_item(2), :new_item(4), :new_order]
  tracing: List<Target> = [:existing(first_order), :new_order]
  expect guide.assignments.map(it => guide.destinations(it))
    == [items[1..] + fresh, tracing, items[1..] + fresh, items + fresh, tracing, []]
}

test "a move that no longer makes sense does nothing, not even end a wait" {
  before =
    chat_after([assigning(parcel), :assign(parcel, :new_order), assigning(sign_in), :agent_asked])
  for event in [
    to_second(parcel),
    to_second(cancel),
    :move(parcel.id, first_order, :existing(first_order)),
    :move(parcel.id, first_order, :new_item(1)),
    :move(parcel.id, first_order, :existing(:order(9))),
    :move(sign_in.id, :customer, :new_order),
  ] {
    expect before.after(event, 5) == before
  }

  expect before.after(:move(parcel.id, first_order, :new_order), 5).turns.party == :agent
}

// Order 51877 has been canceled, and 51900 is to go to another address.
fn canceled() -> Chat {
  chat_after([
    assigning(cancel),
    :assign(new_address, :new_order),
    answering("order number", "51877"),
    answering_second("order number", "51900"),
    answering("email", "ben@example.com"),
    :carry_out(step_key(cancel.id, 3)),
    answering("packing status", "Not yet sent"),
    :carry_out(step_key(cancel.id, 5)),
  ])
}

test "what was done with the old place's answers is judged by the new place's" {
  before = canceled()
  expect before.stages(cancel) == [:done, :done, :to_do]
  moved = before.after(to_second(cancel), 0)
  expect moved.guide.answers == before.guide.answers
  expect moved.stages(cancel) == [:done, :reopened, :to_do, :to_do]
  expect moved.after(answering_second("packing status", "Already sent"), 0).stages(cancel)
    == [:done, :obsolete, :to_do]
  back = moved.after(to_first(cancel), 0)
  expect plan(back.guide) == plan(before.guide) and back.promises == before.promises

  // With the same answers it stands, and then only the new place's can reopen it.
  same = after_all(moved, [
    answering_second("packing status", "Not yet sent"),
    answering_second("order number", "51877"),
  ])
  expect same.stages(cancel) == [:done, :done, :to_do]
  expect same.after(answering("order number", "1"), 0).stages(cancel) == [:done, :done, :to_do]
  expect same.after(answering_second("order number", "1"), 0).stages(cancel)
    == [:done, :reopened, :to_do]
}

test "a procedure that comes first brings its own choices, and loses no answer by that" {
  var edited = damage
  edited.steps[3].choices.push("Repair")
  (second, remedy) = (Subject.item(Item { order: 1, number: 2 }), edited.steps[3])
  before = chat_after([
    assigning(returns),
    :assign(edited, :new_item(1)),
    :answer(remedy.slot(second), "Repair"),
  ])

  key = Key.question(remedy.slot(second))
  moved = before.after(:move(returns.id, the_item, :existing(second)), 0)
  expect moved.entry(key)?.stage == :reopened and moved.guide.answers == before.guide.answers
  expect moved.after(:move(returns.id, second, :new_order), 0).entry(key)?.stage == :done
}

test "nothing that was done is left behind for the next copy" {
  chat = after_all(canceled(), [to_second(cancel), assigning(cancel)])
  expect chat.stages(cancel)[4..] == [:to_do, :to_do, :to_do]
}

test "a question stays out unless it's about the old place, and nothing there needs it" {
  asking = chat_after([
    assigning(parcel),
    :assign(cancel, :new_order),
    :carry_out(question_key("order number")),
  ])
  expect asking.after(to_second(parcel), 0).turns.party == :agent
  expect after_all(asking, [assigning(returns), to_second(parcel)]).turns.party == :customer
  expect after_all(asking, [
    answering("order number", "1"),
    :carry_out(question_key("address")),
    to_second(parcel),
  ]).turns.party == :customer
}

test "only its own countdown comes along, and the move keeps no promise" {
  before = after_all(canceled(), [
    assigning(parcel),
    answering("address", "4 Mill Lane"),
    :carry_out(step_key(parcel.id, 3)),
    :promise(none, 5),
    :customer_wrote,
  ])
  moved = before.after(to_second(cancel), 20)
  expect moved.promises.map(it => (it.topic?.subject, it.due, it.kept))
    == [(second_order, 60, none), (first_order, 120, none), (none, 300, none)]
  expect moved.is_owed_reply() and moved.waiting_since() == 0
}

test "what a removed copy left at a place isn't taken on, carried off or lost by one that visits" {
  removed = after_all(canceled(), [dropping(cancel), :assign(cancel, :existing(second_order))])
  visiting = removed.after(to_first(cancel), 0)
  expect visiting.stages(cancel) == [:to_do, :to_do, :to_do]
  expect visiting.open_promises().size == 1

  back = after_all(visiting, [to_second(cancel), assigning(cancel)])
  expect back.stages(cancel)[4..] == [:done, :done, :to_do] and back.promises == removed.promises

  // The copy that's added takes both on, so they go with it.
  again = back.after(:move(cancel.id, first_order, :new_order), 0)
  expect again.promises[0].topic?.subject == Subject.order(3)
  expect again.after(assigning(cancel), 0).stages(cancel)[8..] == [:to_do, :to_do, :to_do]
}

test "a moved procedure is remembered at its new place if it's removed and added again" {
  chat = after_all(canceled(), [
    to_second(cancel),
    :drop(cancel.id, second_order),
    :assign(cancel, :existing(second_order)),
  ])
  expect chat.stages(cancel) == [:done, :reopened, :to_do, :to_do]
}

fn Chat.countdowns(self) -> List<(Subject?, Int)> {
  @open_promises().map(it => (it.topic?.subject, Int(it.due)))
}

// A parcel is being traced for each of two orders, and only the second has a promise.
fn tracing_both(second_number: Text) -> Chat {
  chat_after([
    assigning(parcel),
    :assign(parcel, :new_order),
    answering("order number", "48231"),
    answering_second("order number", second_number),
    answering("address", "4 Mill Lane"),
    :carry_out(:step(parcel.id, 3, second_order.filed_under())),
  ])
}

test "a doubled order's countdown goes on with a copy that's added, and not one that was there" {
  beside = tracing_both("48231").after(:drop(parcel.id, second_order), 20)
  expect beside.countdowns() == [(first_order, 120)]
  expect beside.after(:carry_out(step_key(parcel.id, 3)), 30).countdowns() == [(first_order, 150)]
  away = Event.move(parcel.id, first_order, :new_order)
  expect beside.after(away, 30).countdowns() == [(first_order, 120)]

  added = after_all(tracing_both("48231"), [
    assigning(returns),
    dropping(parcel),
    :drop(parcel.id, second_order),
    assigning(parcel),
  ])
  expect added.after(away, 30).countdowns() == [(Subject.order(3), 120)]
}

test "a countdown also passes on when it's another procedure's move that clears its order away" {
  chat = after_all(tracing_both("48231"), [
    :assign(cancel, :existing(second_order)),
    :drop(parcel.id, second_order),
  ])
  expect chat.countdowns() == [(second_order, 120)]
  expect chat.after(to_first(cancel), 20).countdowns() == [(first_order, 120)]
}

test "the buttons of a countdown that names no order keep no other, and no other's keep it" {
  (anywhere, first) = (
    Topic { title: parcel.title, subject: :customer },
    Topic { title: parcel.title, subject: first_order },
  )
  var chat = tracing_both("50112").after(:move(parcel.id, second_order, :new_order), 0)
  chat.apply(:carry_out(step_key(parcel.id, 3)), 10)
  chat.apply(:drop(parcel.id, :order(3)), 20)
  expect chat.countdowns() == [(Subject.customer, 120), (first_order, 130)]
  expect chat.after(:check_back(anywhere), 30).countdowns() == [(first_order, 130)]
  expect chat.after(:check_back(first), 30).countdowns() == [(Subject.customer, 120)]
  expect chat.after(:promise(anywhere, 2), 30).countdowns()
    == [(first_order, 130), (Subject.customer, 150)]
}

test "a countdown passes to its item's order when the item goes, and then to any order" {
  holding = Procedure { ..damage, steps: [Step { ..cancel.steps[2], id: 20 }, damage.steps[2]] }
  second = Item { order: 1, number: 2 }
  chat = chat_after([
    assigning(returns),
    :assign(holding, :new_item(1)),
    :carry_out(:step(holding.id, 20, second)),
    :drop(holding.id, :item(second)),
  ])
  expect chat.countdowns() == [(first_order, 60)]
  expect after_all(chat, [
    assigning(holding),
    :carry_out(step_key(holding.id, 20)),
  ]).promises[0].kept == 0

  // The only order stays until there's another.
  expect after_all(chat, [dropping(returns), :assign(parcel, :new_order)]).countdowns()
    == [(Subject.customer, 60)]
}
