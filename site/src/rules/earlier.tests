import ./desk { Desk }
import ./practice { Practice }
import ./shelf { Shelf }
import ./subject { Subject }

// The six prepared procedures, and Gift wrap, which asks for an Item and a Paper.
const saved_shelf: [u8] = embed "../golden/one_order_shelf.json"

test "procedures that were saved with no scopes or second wordings get the usual ones" {
  shelf = json.decode_saved<Shelf>(saved_shelf)
  expect shelf.procedures[..6] == prepared.all
  expect shelf.procedures[6].steps.all(step => step.scope == :item and step.second_wording == "")
}

// Maya has been promised news of her parcel, and her order number has been corrected since.
const saved_desk: [u8] = embed "../golden/one_order_desk.json"

data Saved { desk: Desk, practice: Practice }

Saved is Json { is_saved = true }

test "a promise that was saved with no order is kept by its own procedure, and not by a new copy" {
  var chat = copy json.decode_saved<Saved>(saved_desk).desk.chats[0]
  now = chat.turns.since
  chat.apply(:assign(prepared.parcel, :new_order), now)
  chat.apply(:carry_out(:question(Slot { detail: "order number", subject: :order(2) })), now)
  expect chat.guide.rows().count(row => chat.guide.stage(row) == :awaiting) == 2
  expect chat.promises[0].is_open()
  chat.apply(:carry_out(:step(3, 3, first_item)), now)
  expect not chat.promises[0].is_open()
}

test "a practice customer has still told what they had" {
  saved = `{"desk":{},"practice":{"scenes":[[3,{"customer":2,"told":["order number","item"]}]]}}`
  told = json.decode_saved<Saved>(saved).practice.scenes[3].told
  expect told == Set.of([
    Slot { detail: "order number", subject: :order(1) },
    Slot { detail: "item", subject: :item(first_item) },
  ])
}

// This was saved before there was a Move. Maya has been promised news of the parcel of 50112, and
// her third order has nothing but the number of her first.
const unmoved_desk: [u8] = embed "../golden/unmoved_desk.json"

test "a procedure that was saved before it could be moved takes its steps and its promise along" {
  var chat = copy json.decode_saved<Saved>(unmoved_desk).desk.chats[0]
  expect chat.guide.orders.ids() == [1, 2, 3]
  chat.apply(:move(3, :order(2), :existing(:order(1))), chat.turns.since)
  expect chat.guide.orders.ids() == [1, 2]
  expect chat.entry(:step(3, 3, first_item))?.stage == :reopened
  expect chat.open_promises().map(it => it.topic?.subject) == [Subject.order(1)]
}

// Between them, these have a question that's out, one that was put and one that never was, an
// overruled answer, and the steps and the countdown that a removed copy left.
const two_flags_desk: [u8] = embed "../golden/two_flags_desk.json"
const left_over_desk: [u8] = embed "../golden/left_over_desk.json"

// The browser keeps a copy of a desk that loses anything in a save, and no wrap-up erases that.
test "a desk is saved just as it was before its fields were renamed" {
  saved = each(two_flags_desk, left_over_desk)
  expect json.encode(json.decode_saved<Saved>(saved)) == saved.utf8_lossy().trim()
}
