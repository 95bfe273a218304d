// What overruling a match on an answer or a reply covers, and what it doesn't.
import ./events { answering, assigning, the_item }
import ./subject { first_slot }
import ./desk { Desk, Refusal }
import ./orders { Target }
import ./prepared
import ./wording { Detail }

const ben = 1
const maya = 2
const priya = 3

fn three_chats() -> Desk {
  var desk = Desk()
  for name in ["Ben", "Maya", "Priya"] {
    id = desk.open(name, 0)
    for procedure in [prepared.parcel, prepared.damage] { desk.apply(id, assigning(procedure), 0) }
  }

  desk
}

fn is_ready(desk: Desk, id: Int, text: Str) -> Bool {
  desk.draft(desk.chat(id) else panic("there's no such chat"), text, the_item) is :ready(_)
}

// Ben's order is 1001, and the agent has overruled its match with Maya's 1001 Main Street.
fn main_street() -> Desk {
  var desk = three_chats()
  desk.apply(ben, answering("order number", "1001"), 0)
  desk.overrule_answer(maya, first_slot("address"), "1001 Main Street", 0)
  desk
}

test "the rest of a reply is searched as before" {
  desk = main_street()
  expect is_ready(desk, maya, "To [address], yes, [address].")
  expect not is_ready(desk, maya, "Order 1001 goes to [address].")
  expect is_ready(desk, ben, "Order [order number].")
  expect not is_ready(desk, ben, "It goes to [order number] Main Street.")
}

test "another answer, a correction and a third chat are searched as before" {
  var desk = main_street()
  for (id, detail) in [(maya, "item"), (ben, "item"), (priya, "address")] {
    expect desk.apply(id, answering(detail, "1001 Main Street"), 0) fails Refusal { .. }
  }

  expect desk.apply(maya, answering("address", "1001 High Street"), 0) fails Refusal { .. }
  expect desk == main_street() and not is_ready(desk, priya, "1001 Main Street")
  desk.apply(maya, answering("address", "9 Quay Road"), 0)
  expect desk.apply(maya, answering("address", "1001 Main Street"), 0) fails Refusal { .. }
}

test "saving either answer again as it stands isn't refused, and changes nothing" {
  var desk = main_street()
  desk.apply(maya, answering("address", "1001 Main Street"), 0)
  desk.apply(ben, answering("order number", "1001"), 0)
  desk.overrule_answer(maya, first_slot("address"), "1001 Main Street", 0)
  expect desk == main_street()
}

test "an answer that was there before isn't covered, though it says the same" {
  var desk = three_chats()
  for id in [maya, priya] { desk.apply(id, answering("item", "10281"), 0) }
  desk.apply(ben, answering("order number", "10281"), 0)
  desk.overrule_answer(maya, first_slot("order number"), "10281", 0)
  expect is_ready(desk, maya, "[order number]") and not is_ready(desk, maya, "[item]")
  expect not is_ready(desk, priya, "[item]")
}

test "a chat that was matched keeps the use of its own detail, and gains no other" {
  var desk = three_chats()
  desk.apply(ben, answering("order number", "10281"), 0)
  desk.apply(ben, answering("item", "Lego set 10281"), 0)
  desk.apply(ben, answering("damage", "10281 Main Street"), 0)
  desk.overrule_answer(maya, first_slot("order number"), "10281", 0)
  expect is_ready(desk, ben, "[order number]: [item], [damage]")
  desk.overrule_answer(maya, first_slot("address"), "10281 Main Street", 0)
  expect is_ready(desk, ben, "[order number]: [item]") and not is_ready(desk, ben, "[damage]")
}

test "both can use a shared detail, whatever was saved around it and whoever is wrapped up" {
  (first, second) = each(("Order #51877", "51877"), ("51877", "Order 51877"), ("none", "none"))
  var desk = three_chats()
  desk.apply(ben, answering("order number", first), 0)
  desk.overrule_answer(maya, first_slot("order number"), second, 0)
  reply = "Let me ask about order [order number]."
  expect is_ready(desk, ben, reply) and is_ready(desk, maya, reply)

  (gone, left) = each((ben, maya), (maya, ben))
  closed = desk.wrap_up(gone, 0) else panic("it was open")
  expect is_ready(desk, left, reply)
  desk.restore(closed)
  expect is_ready(desk, gone, reply)
}

test "a reply that's overruled is covered in its own chat, while its text stays the same" {
  var desk = three_chats()
  reply = "[name], is it the [item]?"
  for id in [maya, priya] { desk.apply(id, answering("item", "Lego set 10281"), 0) }
  desk.apply(priya, answering("name", "Maya"), 0)
  desk.apply(ben, answering("order number", "10281"), 0)
  seen = copy desk.chats[1]
  desk.overrule_reply(seen, reply, the_item)
  desk.apply(maya, answering("damage", "It's cracked"), 0)
  expect is_ready(desk, maya, reply)
  expect not is_ready(desk, maya, "[item]") and not is_ready(desk, priya, reply)

  // Nor does it help to press in a tab that hasn't heard of the change, or to change it back.
  desk.apply(maya, answering("name", "Maia"), 0)
  desk.overrule_reply(seen, reply, the_item)
  expect not is_ready(desk, maya, reply)
  desk.apply(maya, answering("name", "Maya"), 0)
  expect not is_ready(desk, maya, reply)
}

type Question = order_number | address | item
type Said = none_at_all | number | other_number | labeled | street | lego

table words_of(said: Said) -> Str {
  :none_at_all  => "none"
  :number       => "10281"
  :other_number => "51877"
  :labeled      => "Order 10281"
  :street       => "10281 Main Street"
  :lego         => "Lego set 51877"
}

type Move = save(Question, Said) | overrule(Question, Said) | wrap_up

test "everyone can use their own guarded answers, and none because a third's was overruled" (
  moves: [(u8, Move); 12],
) {
  set_time_limit(120s)
  var desk = three_chats(), overruled = Set<(Int, Detail)>()
  for (who, move) in moves {
    id = Int(who % 3) + 1
    match move {
      :save(question, said) | :overrule(question, said) => {
        (detail, text) = (question.name.replace("_", " "), words_of(said))
        own = desk.chat(id) else continue
        if desk.clashes(id, first_slot(detail), text).is_empty() {
          if own.guide.answers.get(first_slot(detail)) != text {
            overruled.swap_remove((id, detail))
          }

          desk.apply(id, answering(detail, text), 0)
        } else if move is :overrule(_, _) {
          overruled.add((id, detail))
          desk.overrule_answer(id, first_slot(detail), text, 0)
        }
      }
      :wrap_up => _ = desk.wrap_up(id, 0)
    }
  }

  for chat in desk.chats {
    for slot, answer in chat.guide.answers {
      detail = slot.detail
      can_use = is_ready(desk, chat.id, "About order [{detail}].")
      if detail != "item" or overruled.has((chat.id, detail)) {
        expect can_use
      } else if chat.guide.answers.size == 2 {
        // It has no guarded answer to be matched by, so it's searched like any wording.
        expect can_use == is_ready(desk, chat.id, "About order {answer}.")
      }
    }
  }
}

test "a reply that's overruled isn't covered in another order or item, though it says the same" {
  var desk = three_chats()
  desk.apply(ben, answering("order number", "10281"), 0)
  desk.apply(maya, :assign(prepared.damage, each(Target.new_order, :new_item(1))), 0)
  twin = copy desk.chats[1].guide.assignments[2].subject
  reply = "Is it set 10281?"
  desk.overrule_reply(copy desk.chats[1], reply, the_item)
  expect is_ready(desk, maya, reply) and desk.draft(desk.chats[1], reply, twin) is :withheld(_)
}

test "an overruled answer excuses only the replies that it's filled into, and outlasts its twin" {
  var desk = three_chats()
  desk.apply(maya, :assign(prepared.damage, :new_item(1)), 0)
  twin = Slot { detail: "item", subject: desk.chats[1].guide.assignments[2].subject }
  desk.apply(maya, :answer(twin, "set 10281"), 0)
  desk.apply(ben, answering("order number", "10281"), 0)
  desk.overrule_answer(maya, first_slot("item"), "set 10281", 0)
  expect is_ready(desk, maya, "[item]")
    and desk.draft(desk.chats[1], "[item]", twin.subject) is :withheld(_)

  desk.overrule_reply(copy desk.chats[1], "10281: [item]", the_item)
  desk.apply(maya, :answer(twin, "lamp"), 0)
  expect is_ready(desk, maya, "[item]") and is_ready(desk, maya, "10281: [item]")
}
