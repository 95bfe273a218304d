import ./events { answering, assigning, first_order, question_key, second_order, the_item }
import ./orders { Target }
import ./subject { first_slot }
import ./prepared
import ./procedure { Procedure }
import ./samples { parcel, returns }

const maya = 1
const ben = 2
const mayas_order = Clash { owner: "Maya", detail: "order" }

fn two_chats() -> Desk {
  var desk = Desk()
  for name in ["Maya", "Ben"] {
    id = desk.open(name, 0)
    desk.apply(id, assigning(returns), 0)
    desk.apply(id, assigning(parcel), 0)
  }

  desk.apply(maya, answering("order", "AB-1001"), 0)
  desk
}

fn Desk.draft_for(self, id: Int, text: Str) -> Draft {
  @draft(@chat(id) else panic("there's no such chat"), text, the_item)
}

test "a reply is filled from its own chat alone" {
  desk = two_chats()
  expect desk.draft_for(maya, "[name]: [order]") is :ready(reply)
    and reply.text() == "Maya: AB-1001"
  expect desk.draft_for(ben, "[order]") == :incomplete([:missing("order")])
}

test "another customer's order number is refused, in any answer" {
  var desk = two_chats()
  expect desk.apply(ben, answering("order", "ab1001"), 0) fails Refusal { clashes: [mayas_order] }

  expect desk.apply(ben, answering("tracking", "see AB 1001"), 0) fails Refusal { .. }
  expect desk == two_chats()
}

test "a refusal and a withheld reply name every customer and detail that they match" {
  var desk = two_chats()
  desk.apply(ben, assigning(prepared.sign_in), 0)
  desk.apply(ben, answering("order", "AB-2002"), 0)
  desk.apply(ben, answering("email", "ben@example.com"), 0)
  _ = desk.wrap_up(ben, 0)
  ola = desk.open("Ola", 0)
  text = "AB-1001, AB-2002 or ben@example.com"
  bens = ["order", "email"].map(detail => Clash { owner: "Ben", detail, is_wrapped_up: true })
  expect desk.clashes(ola, first_slot("name"), text) == [mayas_order] + bens
  expect desk.draft_for(ola, text) == :withheld([mayas_order] + bens)
}

test "a detail is refused if it's part of what another customer gave" {
  for (detail, bens, pasted) in [
    ("email", "ben@example.com.Thanks", "ben@example.com"),
    ("order number", "ORD-48213", "48213"),
    ("order number", "48213.Cheers", "It's 48213"),
    ("order number", "7007 and 7008", "7007"),
    ("address", "27 Larch Avenue, Portland", "27 Larch Avenue"),
    ("address", "Sure, 4 Mill Lane", "My address is 4 Mill Lane"),
    ("address", "Mi dirección es 4 Mill Lane", "4 Mill Lane"),
  ] {
    var desk = Desk()
    for name in ["Maya", "Ben"] {
      desk.apply(desk.open(name, 0), assigning(prepared.new_address), 0)
    }

    desk.apply(ben, answering(detail, bens), 0)
    expect desk.apply(maya, answering(detail, pasted), 0) fails Refusal {
      clashes: [Clash { owner: "Ben", .. }],
    }
  }
}

test "an answer that isn't guarded can be part of one that is" {
  var desk = two_chats()
  desk.apply(maya, answering("order", "Gift for Benjamin"), 0)
  desk.apply(ben, answering("name", "Benjamin"), 0)
  expect desk.draft_for(ben, "[name]") is :ready(_)
}

test "two customers can share a name or a choice" {
  var desk = two_chats()
  desk.apply(maya, answering("remedy", "Refund"), 0)
  desk.apply(ben, answering("remedy", "Refund"), 0)
  desk.apply(ben, answering("name", "Maya"), 0)
  expect desk.draft_for(ben, "[name]: [remedy]") is :ready(_)
}

test "a customer's own answers never match each other" {
  var desk = two_chats()
  for target in [Target.existing(the_item), :new_order] {
    desk.apply(maya, :assign(prepared.cancel, target), 0)
  }

  for order in [first_order, second_order] {
    desk.apply(maya, :answer(Slot { detail: "order number", subject: order }, "48231"), 0)
    expect desk.draft(desk.chats[0], "[order number]", order) is :ready(_)
  }
}

test "neighbors can share a postal code, and can't share the number in an order" {
  var desk = two_chats()
  moving = Procedure { ..prepared.new_address, id: 3 }
  for id in [maya, ben] { desk.apply(id, assigning(moving), 0) }
  desk.apply(maya, answering("address", "4 Mill Lane, Dover 19901"), 0)
  desk.apply(ben, answering("address", "7 Oak Street, Dover 19901"), 0)
  expect desk.draft_for(ben, "[address]") is :ready(_)

  desk.apply(maya, answering("order number", "Purchase 48213, from Dover"), 0)
  expect desk.apply(ben, answering("order number", "48213"), 0) fails Refusal { .. }
}

test "a detail that got in before its owner gave it is withheld from then on" {
  var desk = two_chats()
  desk.apply(ben, answering("tracking", "for order AB-2002"), 0)
  expect desk.draft_for(ben, "[tracking]") is :ready(_)
  desk.apply(maya, answering("order", "AB-2002"), 0)
  expect desk.draft_for(ben, "[tracking]") == :withheld([mayas_order])
}

test "wrapping up keeps the figures, and can be undone" {
  var desk = two_chats()
  desk.apply(maya, :promise(none, 1), 0)
  desk.apply(maya, :promise(none, 1), 61)
  desk.apply(maya, :carry_out(question_key("remedy")), 70)
  desk.apply(maya, :promise(none, 9), 80)
  before = copy desk
  closed = desk.wrap_up(maya, 100) else panic("it was open")
  expect desk.wrap_up(maya, 100) is none
  expect desk.finished == [
    Summary {
      id: maya,
      name: "Maya",
      procedures: ["Return", "Parcel"],
      agent_time: 70,
      customer_time: 30,
      promises: 3,
      promises_on_time: 1,
      repeats_saved: 1,
    },
  ]

  desk.restore(closed)
  desk.restore(closed)
  expect desk == before
}

type Customer = maya | ben | ola
type Guarded = order_number | email | address
type Wrapping = bare | labeled | chatty | run_on | shouted

// The three have much in common, as neighbors who ordered on the same day would.
table detail_of(who: Customer, guarded: Guarded) -> Str {
  :maya | :order_number => "48213"
  :ben  | :order_number => "482130"
  :ola  | :order_number => "148213"
  :maya | :email        => "ann@example.com"
  :ben  | :email        => "jo.ann@example.com"
  :ola  | :email        => "joann@example.com"
  :maya | :address      => "4 Mill Lane, Dover 19901"
  :ben  | :address      => "14 Mill Lane, Dover 19901"
  :ola  | :address      => "4 Oak Street, Dover 19901"
}

fn wrapped(detail: Str, wrapping: Wrapping) -> Text {
  match wrapping {
    :bare => detail
    :labeled => "Number: #{detail}"
    :chatty => "Sure, I think it's {detail}. Thanks!"
    :run_on => "it's...{detail}...thanks"
    :shouted => "({detail.upper_ascii()})"
  }
}

// One customer's detail is pasted into some chat, as the answer to the question that it fits.
data Paste { owner: Customer, guarded: Guarded, wrapping: Wrapping, into: Customer }

test "a detail stays in the first chat that has it, however it's pasted" (pastes: List<Paste>) {
  var desk = Desk(), held = Map<(Customer, Guarded), Customer>()
  for who in Customer.all {
    desk.apply(desk.open(who.name, 0), assigning(prepared.new_address), 0)
  }

  for paste in pastes {
    (id, detail) = (Int(paste.into) + 1, detail_of(paste.owner, paste.guarded))
    event = answering(paste.guarded.name.replace("_", " "), wrapped(detail, paste.wrapping))
    if held.any(
      (key, owner) => key.0 != paste.into and key.1 == paste.guarded and owner == paste.owner
    ) {
      expect desk.apply(id, event, 0) fails Refusal { .. }
    } else {
      desk.apply(id, event, 0)
      held[(paste.into, paste.guarded)] = paste.owner
    }
  }

  for (holder, guarded), owner in held {
    for reader in Customer.all {
      draft = desk.draft_for(Int(reader) + 1, "I have {detail_of(owner, guarded)} here.")
      expect if reader == holder { draft is :ready(_) } else { draft is :withheld(_) }
    }
  }
}

type Ending = wrap_up | wrap_up_many | wrap_up_and_undo | new_shift

fn order_of(id: Int) -> Text { "{50000 + id}" }

fn Desk.serve(edit self) -> Int {
  id = @open("Customer", 0)
  @apply(id, assigning(returns), 0)
  @apply(id, answering("order", order_of(id)), 0)
  @apply(id, answering("remedy", "Exchange"), 0)
  id
}

test "just the last 20 chats wrapped up in a shift are guarded and kept" (endings: [Ending; 8]) {
  set_time_limit(120s)
  var desk = Desk(), served = List<Int>(), wrapped_up = List<Int>()
  reader = desk.open("Reader", 0)
  for ending in endings {
    match ending {
      :wrap_up | :wrap_up_many => for _ in 0..if ending == :wrap_up { 1 } else { 10 } {
        id = desk.serve()
        _ = desk.wrap_up(id, 0)
        served.push(id)
        wrapped_up.push(id)
      }
      :wrap_up_and_undo => {
        id = desk.serve()
        desk.restore(desk.wrap_up(id, 0) else panic("it was open"))
        desk.discard(id)
        served.push(id)
      }
      :new_shift => {
        desk.start_new_shift()
        wrapped_up.clear()
      }
    }
  }

  saved = json.encode(desk)
  expect not saved.contains("Exchange")
  for id in served {
    is_guarded = wrapped_up[max(0, wrapped_up.size - 20)..].has(id)
    expect (desk.draft_for(reader, "It's {order_of(id)}.") is :withheld(_)) == is_guarded
    expect saved.contains(order_of(id)) == is_guarded
  }
}

test "a practice chat isn't kept, and pushes no real one out" {
  var desk = Desk()
  for _ in 0..20 { _ = desk.wrap_up(desk.serve(), 0) }
  practice = desk.serve()
  _ = desk.wrap_up(practice, 0, is_practice: true)
  reader = desk.open("Reader", 0)
  expect desk.draft_for(reader, order_of(1)) is :withheld(_)
  expect not json.encode(desk).contains(order_of(practice))
}

test "after a new shift, Undo brings back its own chat and no other guard" {
  var desk = Desk()
  for _ in 0..20 { _ = desk.wrap_up(desk.serve(), 0) }
  closed = desk.wrap_up(desk.serve(), 0) else panic("it was open")
  desk.start_new_shift()
  desk.restore(closed)
  expect desk.chats.size == 1 and desk.kept == []
}
