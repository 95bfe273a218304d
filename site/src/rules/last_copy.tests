import ./events { answering, answering_second, assigning, dropping, first_order, question_key }
import ./events { second_order, step_key }
import ./prepared { new_address, parcel, returns }

const maya = 1
const hold = step_key(parcel.id, 3)

// Maya's chat, and what was copied from it last.
data Seat { desk: Desk = Desk(), copied: Copied? = none }

fn Seat.chat(self) -> Chat { @desk.chats[0] }

fn Seat.after(self, events: [Event]) -> Seat {
  var seat = self
  for event in events { seat.desk.apply(maya, event, 0) }
  seat
}

fn seat_after(events: [Event]) -> Seat {
  var seat = Seat {}
  _ = seat.desk.open("Maya", 0)
  seat.after(events)
}

fn Seat.copying(self, key: Key) -> Seat {
  row = row_for(@chat().guide, key) else panic("it isn't listed")
  :ready(reply) =
    @desk.draft(@chat(), row.step.full_wording(), row.subject) else panic("it can't be copied")
  Seat {
    desk: @after([:watch_step(key)]).desk,
    copied: Copied { stamp: Stamp { chat: maya, count: 1 }, reply, source: :step(row) },
  }
}

fn Seat.warns(self) -> Bool {
  @copied is some(copied) and not copied.is_up_to_date(@desk, @chat())
}

test "a removed copy's reply isn't carried off by one that visits its place" {
  visited = seat_after([
    assigning(parcel),
    :assign(parcel, :new_order),
    answering("order number", "48231"),
    answering_second("order number", "50112"),
  ])
    .copying(hold)
    .after([dropping(parcel), :move(parcel.id, second_order, :existing(first_order))])
  left = visited.after([:move(parcel.id, first_order, :existing(second_order))])
  expect not visited.warns() and not left.warns()
  expect left.after([answering("order number", "48213")]).warns()
  expect left.after([assigning(parcel), :move(parcel.id, first_order, :new_order)]).warns()
}

test "a shared question is out of date if a move gives it other text, and not if a removal does" {
  var tracing = parcel
  tracing.steps[1].wording = "Where should order [order number] go?"
  seat = seat_after([
    assigning(tracing),
    :assign(new_address, :new_order),
    answering("order number", "48231"),
    answering_second("order number", "50112"),
  ]).copying(question_key("address"))
  moved = seat.after([:move(parcel.id, first_order, :existing(second_order))])
  expect moved.warns() and not moved.after([answering_second("order number", "48231")]).warns()
  expect not seat.after([:move(new_address.id, second_order, :new_order)]).warns()
  expect not seat.after([dropping(tracing), answering_second("order number", "50113")]).warns()
}

test "a question isn't out of date while the procedure that has it now would put it the same way" {
  var tracing = parcel
  tracing.steps[1].wording = "Where should order [order number] go?"
  seat = seat_after([
    assigning(tracing),
    :assign(tracing, :new_order),
    answering("order number", "48231"),
    answering("tracking number", "T-1"),
    answering_second("order number", "48231"),
  ])
    .copying(question_key("address"))
    .after([dropping(tracing), answering("order number", "48213")])
  expect not seat.warns() and seat.after([answering_second("order number", "50112")]).warns()
}

test "a question that a correction takes off the list is out of date, until it's needed again" {
  var asking = returns
  asking.steps[5].kind = :ask
  seat = seat_after([
    assigning(asking),
    answering("order number", "48231"),
    answering("item", "kettle"),
    answering("remedy", "Refund"),
  ]).copying(question_key("refund amount"))
  changed = seat.after([answering("remedy", "Replacement")])
  expect changed.warns() and not changed.after([answering("remedy", "Refund")]).warns()
  expect not seat.after([answering("refund amount", "$20"), dropping(asking)]).warns()
}

test "an overruled reply isn't out of date when it's moved to where it reads the same" {
  var tracing = parcel
  tracing.steps[2].wording = "Call 10281 about [order number], or wait [wait]."
  var seat = seat_after([
    assigning(tracing),
    :assign(returns, :new_order),
    answering("order number", "48231"),
    answering_second("order number", "48231"),
  ])
  ben = seat.desk.open("Ben", 0)
  for event in [assigning(parcel), answering("order number", "10281")] {
    seat.desk.apply(ben, event, 0)
  }

  seat.desk.overrule_reply(seat.chat(), tracing.steps[2].full_wording(), first_order)
  moved = seat.copying(hold).after([:move(parcel.id, first_order, :existing(second_order))])
  expect not moved.warns() and moved.after([answering_second("order number", "50112")]).warns()
}

test "a step that another tab had moved away before it was copied is out of date" {
  seen = seat_after([assigning(parcel), answering("order number", "48231")])
  moved = seen.after([:move(parcel.id, first_order, :new_order), :watch_step(hold)])
  expect Seat { ..seen.copying(hold), desk: moved.desk }.warns()
}
