// A chat with several orders, or several items of one order.
import test_tabs { BrowserTab, css, open_tab, role, wait }
import ./agent { add_for_another, answer, assign, clocks, copy_step, correct, countdowns, enter }
import ./agent { labeled_steps, open_chat, open_step, progress, reasons, steps }
import ./agent { trace_bens_two_parcels, trace_order, trace_parcel, wrap_up }

with test_tabs

// Maya is returning something from order 48231, and the parcel of order 50112 is missing.
fn two_orders() -> BrowserTab {
  tab = open_tab("/")
  open_chat(tab, "Maya")
  tab.click("Return an item")
  add_for_another(tab, "order", "Trace a parcel")
  expect progress(tab) == "0 of 16 steps done"
  enter(tab, "Order number · Order 1", "48231")
  expect copy_step(tab, "Order number · Order 2", "Copy question")
    == "And what's the number of the other order?"
  enter(tab, "Order number · Order 2", "50112")
  enter(tab, "Email", "maya@example.com")
  enter(tab, "Address", "4 Mill Lane")
  tab
}

test "each order's steps are filled from its own answers, and the customer's" {
  set_time_limit(120s)
  tab = two_orders()
  expect copy_step(tab, "Item · 48231", "Copy question")
    == "I have order 48231 open. Which item is this about?"
  expect copy_step(tab, "Promise to check back · 50112", "Copy reply")
    == "Let me ask the carrier about order 50112. I'll check back with you in 2 minutes."

  assign(tab, "Change an address · 50112")
  for _ in 0..2 {
    expect progress(tab) == "5 of 18 steps done · 3 repeat questions saved"
    tab.click("Step: Update the address · 50112")
    expect tab.texts(css("#open-step .wording"))
      == ["Set the address to 4 Mill Lane, on order 50112 and on the account for maya@example.com."]
    expect tab.texts(css(".known :is(.subject, dd)"))
      == ["Maya", "48231", "50112", "maya@example.com", "4 Mill Lane"]
    tab.reload()
  }
}

test "a number or a name is shown once on its own line, and the other steps keep their labels" {
  set_time_limit(120s)
  tab = two_orders()
  add_for_another(tab, "item", "Report damage · 48231")
  enter(tab, "Item · 48231 · Item 1", "kettle")
  lines = tab.texts(css(".step .words"))
  expect lines.filter(it => ["Order number", "Item", "Remedy"].any(title => it.starts_with(title)))
    == [
      "Order number 48231",
      "Item 48231 kettle",
      "Remedy 48231 · kettle",
      "Order number 50112",
      "Item 48231 · Item 2",
      "Remedy 48231 · Item 2",
    ]
  expect tab.texts(css(".known :is(.subject, dd)"))
    == ["Maya", "48231", "50112", "maya@example.com", "4 Mill Lane", "48231", "kettle"]
}

test "a copy that's removed leaves the others as they were, and its answers known and guarded" {
  set_time_limit(120s)
  tab = two_orders()
  assign(tab, "Change an address · 50112")
  returning = tab.texts(css(".step .name, .step .answer"))[..10]
  for title in ["Change an address", "Trace a parcel"] { tab.click("Remove: {title} · 50112") }
  expect progress(tab) == "2 of 8 steps done"
    and tab.texts(css(".step .name, .step .answer")) == returning
  expect tab.texts(css(".known dd")).has("50112")

  // Nothing is left but answers, and each procedure is offered for each order that has one.
  tab.click("Remove: Return an item · 48231")
  expect tab.texts(css(".tiles button"))[..2]
    == ["Return an item · 48231", "Return an item · 50112"]
  trace_order(tab, "Ben", "50112")
  expect tab.has_text(css(".problem"), "That's Maya's order number")
}

// Maya returns a kettle for a refund, and a lamp for a replacement. Every step is done.
fn two_items() -> BrowserTab {
  tab = open_tab("/")
  open_chat(tab, "Maya")
  tab.click("Return an item")
  add_for_another(tab, "item", "Return an item")
  expect progress(tab) == "0 of 14 steps done · 2 repeat questions saved"
  answer(tab, "Order number", "48231")
  answer(tab, "Email", "maya@example.com")
  answer(tab, "Item · Item 1", "kettle")
  for label in ["Refund", "Mark as done"] { tab.click(label) }
  answer(tab, "Refund amount · kettle", "$30.00")
  tab.click("Copy reply")
  expect tab.copied()
    == "Your return label is on its way to maya@example.com. Once the kettle reaches us, we'll refund $30.00 within five working days."

  tab.click("Copy question")
  expect tab.copied() == "And which other item on order 48231?"
  answer(tab, "Item · Item 2", "lamp")
  for label in ["Replacement", "Mark as done", "Copy reply"] { tab.click(label) }
  expect tab.copied()
    == "Your return label is on its way to maya@example.com. We'll send a new lamp as soon as the carrier scans it."
  expect tab.is_visible("Every step is done")
  tab
}

test "a procedure isn't offered again for the same item, or for the customer" {
  set_time_limit(120s)
  tab = two_items()
  assign(tab, "Reset a password")
  tab.type("Add a procedure", "re")
  expect tab.texts(role(:option)).filter(it => it.starts_with("Re"))
    == ["Report damage · kettle", "Report damage · lamp"]
  tab.press("escape")
  tab.click("Another order")
  expect tab.texts(role(:menuitem))
    == ["Return an item", "Change an address", "Trace a parcel", "Report damage", "Cancel an order"]
  tab.press("escape")
  tab.click("Another item")
  expect tab.texts(role(:menuitem)) == ["Return an item", "Report damage"]
}

test "a correction reopens the steps that used that answer, in its item, its order or all" {
  set_time_limit(120s)
  tab = two_items()
  correct(tab, "item · lamp", "desk lamp")
  expect labeled_steps(tab, "reopened")
    == ["Remedy desk lamp", "Email a return label desk lamp", "Explain the exchange desk lamp"]

  correct(tab, "item · desk lamp", "lamp")
  correct(tab, "email", "maya@example.org")
  expect labeled_steps(tab, "reopened") == [
    "Email a return label kettle",
    "Explain the refund kettle",
    "Email a return label lamp",
    "Explain the exchange lamp",
  ]

  correct(tab, "email", "maya@example.com")
  correct(tab, "order number", "48213")
  expect tab.texts(css(".step[data-stage=reopened] .words")) == [
    "Item kettle",
    "Email a return label kettle",
    "Refund amount kettle $30.00",
    "Item lamp",
    "Email a return label lamp",
  ]
}

test "every order's number is guarded, open or wrapped up" {
  set_time_limit(120s)
  tab = two_orders()
  trace_parcel(tab, "Ben")
  for ending in ["", " (wrapped up)"] {
    if ending != "" {
      tab.click("Chat with Maya")
      wrap_up(tab)
      expect tab.has_text(
        css(".toast"),
        "Kept the order number, email and address for guarding only",
      )
    }

    for number in ["48231", "50112"] {
      answer(tab, "Order number", number)
      expect tab.texts(css(".problem"))
        == ["That's Maya's order number{ending}, so it wasn't saved."]
    }
  }
}

test "a question that's made one about an order is asked for each, but not in a chat under way" {
  set_time_limit(120s)
  tab = open_tab("/")
  trace_parcel(tab, "Ben")
  add_for_another(tab, "order", "Trace a parcel")
  tab.visit("/procedures/3")
  tab.type("What step 2 is about", "an order")
  for label in ["Save", "Change them all", "Desk"] { tab.click(label) }
  add_for_another(tab, "order", "Trace a parcel")
  expect steps(tab, "to_do").count(it => it == "Order number") == 3
  expect steps(tab, "to_do").count(it => it == "Address") == 1

  trace_parcel(tab, "Ola")
  add_for_another(tab, "order", "Trace a parcel")
  for order in ["Order 1", "Order 2"] {
    tab.click("Step: Address · {order}")
    expect tab.texts(css("#open-step .wording"))
      == ["What's the full address that we should be delivering to?"]
  }
}

test "a half-typed answer stays in its own order" {
  tab = open_tab("/")
  trace_parcel(tab, "Ben")
  tab.type(role(:field, "Order number"), "518")
  add_for_another(tab, "order", "Trace a parcel")
  expect tab.value(role(:field, "Order number · Order 1")) == "518"
  tab.click("Step: Order number · Order 2")
  expect tab.value(role(:field, "Order number · Order 2")) == ""
}

test "a second wording can be edited" {
  set_time_limit(120s)
  tab = open_tab("/procedures/3")
  expect tab.value("Second wording of step 1") == "And what's the number of the other order?"
  tab.type("Second wording of step 1", "And the next one, [name]?")
  for label in ["Save", "Desk"] { tab.click(label) }
  trace_parcel(tab, "Ben")
  add_for_another(tab, "order", "Trace a parcel")
  enter(tab, "Address", "4 Mill Lane")  // It's above the second order's steps, and one of them.
  expect copy_step(tab, "Order number · Order 2", "Copy question") == "And the next one, Ben?"
}

test "each copy of a procedure has its own countdown, and keeps only its own promise" {
  set_time_limit(120s)
  tab = open_tab("/")
  trace_bens_two_parcels(tab)
  enter(tab, "Address", "4 Mill Lane")
  for order in ["51877", "51900"] {
    _ = copy_step(tab, "Promise to check back · {order}", "Copy reply")
    wait(30s)
  }

  first: List<Text> = ["Promise due in 1:00", "Trace a parcel · 51877"]
  expect countdowns(tab) == first + ["Promise due in 1:30", "Trace a parcel · 51900"]
  enter(tab, "Tracking number · 51900", "TR-305-8826")
  tab.click("Step: Parcel status · 51900")
  tab.click("On its way")
  expect copy_step(tab, "Say that it's coming · 51900", "Copy reply").contains("TR-305-8826")
  expect countdowns(tab) == first and reasons(tab) == ["Promise due in 1:00"]
}

test "an answer opens a step that can be done, while another order's question stays out" {
  set_time_limit(120s)
  tab = open_tab("/")
  trace_parcel(tab, "Ben")
  add_for_another(tab, "order", "Return an item")
  wait(10s)
  for order in ["Order 1", "Order 2"] {
    _ = copy_step(tab, "Order number · {order}", "Copy question")
  }

  wait(30s)
  answer(tab, "Order number · Order 2", "51900")
  for _ in 0..2 {
    expect reasons(tab) == ["Waiting on you for 0:00"] and open_step(tab) == "Email"
    expect labeled_steps(tab, "awaiting") == ["Order number Order 1"]
    expect tab.is_visible(role(:field, "Order number · Order 1"))
    tab.reload()
  }

  wait(10s)
  tab.click(css("#open-step button", text: "Copy question"))
  wait(40s)
  expect clocks(tab) == ["0:20", "1:10"]
}

test "a number that belongs in one order is still refused in another, and then both are marked" {
  set_time_limit(120s)
  tab = open_tab("/")
  trace_order(tab, "Ben", "1001")
  trace_parcel(tab, "Priya")
  add_for_another(tab, "order", "Return an item")
  for order in ["Order 1", "Order 2"] {
    enter(tab, "Order number · {order}", "1001")
    expect tab.texts(css(".problem")) == ["That's Ben's order number, so it wasn't saved."]
    expect tab.count(css(".twin")) == 0
    tab.click("It belongs here")
  }

  expect tab.texts(css(".known:has(.twin) .subject")) == ["Order 1", "Order 2"]
  expect tab.texts(css(".picker .swatch"))
    == ["Trace a parcel · 1001 (Order 1)", "Return an item · 1001 (Order 2)"]
  expect tab.texts(css(".step:not(:has(.twin)) .title")) == ["Address", "Email"]
  correct(tab, "order number · 1001 (Order 2)", "1002")
  expect tab.count(css(".twin")) == 0
  expect tab.texts(css(".known :is(.subject, dd)")) == ["Priya", "1001", "1002"]
}

test "three orders and six procedures fit a narrow window, and each step names its order" {
  set_time_limit(120s)
  tab = two_orders()
  tab.resize(420, 900)
  add_for_another(tab, "order", "Cancel an order")
  add_for_another(tab, "item", "Report damage · 48231")
  for title in ["Change an address · 50112", "Return an item · Order 3"] { assign(tab, title) }
  enter(tab, "Item · 48231 · Item 1", "stainless steel kettle with the blue handle")
  expect tab.texts(css(".step:not(:has(.subject)) .words"))
    == ["Order number 48231", "Email maya@example.com", "Order number 50112", "Address 4 Mill Lane"]

  expect Set.of(tab.texts(css(".step .subject"))).map(it => it) == [
    "48231",
    "48231 · stainless steel kettle with the blue handle",
    "50112",
    "Order 3",
    "48231 · Item 2",
  ]

  for part in ["html", ".screen", ".guide", ".picker"] {
    expect not tab.overflows_horizontally(css(part))
  }

  boxes = tab.bounding_boxes(
    css(".step :is(.threads, .title, .subject, .answer, .condition, .badge, .tick, .inside)")
  )
  for at, box in boxes {
    expect box.width > 10.0 and box.x + box.width <= 420.0
    expect boxes[..at].all(other => not other.overlaps(box))
  }
}

test "the keys add a procedure for one order, and copy that order's reply" {
  set_time_limit(120s)
  tab = two_orders()
  tab.press("control+k")
  tab.type(css("dialog input"), "Report damage” · 50112")
  tab.press("enter")
  tab.click("Step: Item · 50112")
  tab.press("c")
  expect tab.copied() == "I have order 50112 open. Which item is this about?"
  expect tab.is_visible("Copied for Maya: I have order 50112 open. Which item is this about?")
}
