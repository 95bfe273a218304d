// Drawn chats with several orders and items. Each step has to be filled from its own order and
// item, and reopened only by their answers. Every answer that's typed is different, so a step's
// text shows which ones it used.
import ./chat { Chat }
import ./events { one_of }
import ./plan { Entry, plan }
import ./prepared
import ./subject { Subject }
import ./weave { Key, Row }

type Move = add | add_order | add_item | remove | relocate | answer | work

// A detail, and the order and the item that it's about. 0 is for none.
type Place = (Text, Int, Int)

fn place_of(detail: Text, subject: Subject) -> Place {
  (order, item) = match subject {
    :customer => (0, 0)
    :order(id) => (id, 0)
    :item(own) => (own.order, own.number)
  }

  if ["name", "email", "address"].has(detail) { return (detail, 0, 0) }
  is_of_order = ["order number", "tracking number", "parcel status", "packing status"].has(detail)
  (detail, order, if is_of_order { 0 } else { item })
}

data Model { chat: Chat, given: Map<Place, Text> = Map(), typed: Int = 0 }

fn Model.text(self, row: Row) -> Text { @chat.filled(row.step.full_wording(), row.subject) }

fn Model.answer(edit self, row: Row, pick: Int) {
  @typed += 1
  text = row.step.choices.get(pick % 2) else "<{@typed}>"
  place = place_of(row.step.detail(), row.subject)
  was = copy @given.get(place)
  done =
    plan(@chat.guide).filter(it => it.stage == :done and it.row.key != row.key).map(it => it.row)
  is_correction = was is not none and was != text
  users: List<Key> = done
    .filter(it => match it.step.only_if {
      // A first answer can rule out a question that was answered ahead of it.
      some(only) if place_of(only.detail, it.subject) == place =>
        is_correction or only.choice != text
      else => is_correction and row.step.choices.is_empty() and @text(it).contains(was else "")
    })
    .map(it => it.key)

  @chat.apply(:answer(row.question().slot(), text), 0)
  @given[place] = text
  expect done.filter(it => @chat.guide.stage(it) != :done).map(it => it.key) == users
}

fn Model.work(edit self, entry: Entry, pick: Int) {
  if entry.stage == :obsolete {
    @chat.apply(:take_back(entry.row.key), 0)
  } else if entry.row.step.kind.is_question {
    @answer(entry.row, pick)
  } else {
    @chat.apply(:carry_out(entry.row.key), 0)
  }
}

fn Model.play(edit self, move: Move, pick: Int) {
  (guide, procedure) = (copy @chat.guide, prepared.all[pick % 6])
  match move {
    :add => if one_of(guide.offers(prepared.all), pick) is some(offer) {
      @chat.apply(:assign(offer.procedure, :existing(offer.subject)), 0)
      expect @chat.guide.assignments == guide.assignments + [offer]
    }
    :add_order => @chat.apply(:assign(procedure, :new_order), 0)
    :add_item => if one_of(guide.orders.ids(), pick / 6) is some(order) {
      @chat.apply(:assign([prepared.returns, prepared.damage][pick % 2], :new_item(order)), 0)
    }
    :remove => if one_of(guide.assignments, pick) is some(removed) {
      @chat.apply(:drop(removed.procedure.id, removed.subject), 0)
      expect @chat.guide.assignments.size == guide.assignments.size - 1
    }
    :relocate => if one_of(guide.assignments, pick) is some(own)
        and one_of(guide.destinations(own), pick / 7) is some(target) {
      @chat.apply(:move(own.procedure.id, own.subject, target), 0)
    }
    :answer => if one_of(guide.rows().filter(it => it.step.kind.is_question), pick / 2)
        is some(row) {
      @answer(row, pick)
    }
    :work => for _ in 0..4 {
      @work(one_of(plan(@chat.guide).filter(it => it.is_actionable()), pick / 2) else break, pick)
    }
  }
}

fn Model.check(self) {
  rows = @chat.guide.rows()
  for row in rows {
    var expected = row.step.full_wording().replace("[name]", "Maya")
    for place, text in @given {
      if place == place_of(place.0, row.subject) {
        expected = expected.replace("[{place.0}]", text)
      }
    }

    expect @text(row) == expected
  }

  // Each question that's always needed is there, and none is there twice.
  asked =
    rows.filter(it => it.step.kind.is_question).map(it => place_of(it.step.detail(), it.subject))
  expect Set.of(asked).size == asked.size
  for it in @chat.guide.assignments {
    needed = it.procedure.steps.filter(step => step.kind.is_question and step.only_if is none)
    expect needed.all(step => asked.has(place_of(step.detail(), it.subject)))
  }

  in_use = @given.keys() + @chat.guide.assignments.map(it => place_of("any", it.subject))
  orders = Set.of(in_use.map(it => it.1).filter(order => order != 0))
  expect @chat.guide.orders.ids().size == max(1, orders.size)
  for order in orders {
    items = Set.of(in_use.filter(it => it.1 == order and it.2 != 0).map(it => it.2))
    expect @chat.guide.orders.items_of(order).size == max(1, items.size)
  }
}

test "each step has its own order's and item's answers, and reopens just with those" (
  moves: [(Move, u8); 14],
) {
  set_time_limit(240s)
  var model = Model { chat: Chat(1, "Maya", 0) }
  for move in [Move.add_item, :add_item, :work, :work] { model.play(move, 0) }
  for (move, pick) in moves {
    model.play(move, pick)
    model.check()
  }

  // Whatever is left can be worked to the end.
  for _ in 0..200 {
    model.work(plan(model.chat.guide).first_where(it => it.is_actionable()) else break, 0)
  }

  expect model.chat.next_step() is none
}
