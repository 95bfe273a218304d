import ./events { step_key, the_item }
import ./samples { order, parcel, remedy, returns, tracking }

fn asked(step: Step) -> Question { Question { step, subject: the_item } }

fn both() -> Guide {
  var guide = Guide("Maya")
  guide.assign(returns, :existing(the_item))
  guide.assign(parcel, :existing(the_item))
  guide
}

fn Guide.row_titled(self, title: Str) -> Row {
  @rows().first_where(row => row.step.title == title) else panic("there's no such row")
}

fn Guide.titles_at(self, stage: Stage) -> List<Text> {
  @rows().filter(row => @stage(row) == stage).map(row => row.step.title)
}

fn finished() -> Guide {
  var guide = both()
  guide.answer(asked(order), "1001")
  guide.answer(asked(remedy), "Refund")
  guide.answer(asked(tracking), "T-1")
  for row in guide.rows() { _ = guide.carry_out(row) }
  guide
}

test "a question is put once, and a procedure that's added later finds it answered" {
  var guide = Guide("Maya")
  guide.assign(returns, :existing(the_item))
  expect guide.carry_out(guide.row_titled("Order"))
  expect not guide.carry_out(guide.row_titled("Order"))
  guide.answer(asked(order), "1001")
  guide.drop(returns.id, the_item)
  guide.assign(parcel, :existing(the_item))
  expect guide.titles_at(:done) == ["Order"]
  expect not guide.carry_out(guide.row_titled("Order"))
}

test "a procedure that's assigned twice is there once" {
  var guide = both()
  guide.assign(returns, :existing(the_item))
  expect guide.assignments.size == 2
}

test "a correction reopens the steps that used the answer, in every procedure" {
  var guide = finished()
  expect guide.titles_at(:done).size == 7
  guide.answer(asked(order), "1002")
  expect guide.titles_at(:reopened) == ["Pay back", "Tracking", "Report"]
  expect guide.changes(step_key(1, 3)) == [Change { detail: "order", was: "1001", now: "1002" }]
}

test "putting the first answer back reopens only what was redone meanwhile" {
  var guide = finished()
  guide.answer(asked(order), "1002")
  expect guide.carry_out(guide.row_titled("Pay back"))
  guide.answer(asked(order), "1001")
  expect guide.titles_at(:reopened) == ["Pay back"]
}

test "a step that's left to stand is reopened by the next correction too" {
  var guide = finished()
  guide.answer(asked(order), "1002")
  guide.let_stand(guide.row_titled("Tracking"))
  expect guide.titles_at(:reopened) == ["Pay back", "Report"]
  guide.answer(asked(order), "1003")
  expect guide.titles_at(:reopened) == ["Pay back", "Tracking", "Report"]
}

test "a step that's ruled out goes, unless it has been done and must be taken back" {
  var fresh = both(), guide = finished()
  fresh.answer(asked(remedy), "Exchange")
  expect fresh.rows().size == 6

  guide.answer(asked(remedy), "Exchange")
  expect guide.titles_at(:obsolete) == ["Pay back"]
  guide.take_back(step_key(1, 3))
  expect guide.rows().size == 6
}
