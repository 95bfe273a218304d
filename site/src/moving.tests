// Moving a procedure to another order or item.
import test_tabs { BrowserTab, css, open_tab, role, wait }
import ./agent { add_for_another, answer, assign, clocks, copy_step, countdowns, enter }
import ./agent { labeled_steps, maya_returning, maya_with_parcel, move_to, open_chat, progress }
import ./agent { reasons, steps, trace_bens_two_parcels, trace_order }

with test_tabs

fn procedures(tab: BrowserTab) -> List<Text> { tab.texts(css(".assigned .swatch")) }

fn known(tab: BrowserTab) -> List<Text> { tab.texts(css(".known :is(.subject, dd)")) }

fn places_for(tab: BrowserTab, procedure: Str) -> List<Text> {
  tab.click("Move {procedure}")
  places = tab.texts(role(:menuitem))
  tab.press("escape")
  places
}

test "a procedure that's moved to a new order asks for its number, and uses that" {
  set_time_limit(120s)
  tab = maya_returning()
  assign(tab, "Trace a parcel")
  enter(tab, "Email", "maya@example.com")
  enter(tab, "Address", "4 Mill Lane")
  expect progress(tab) == "3 of 15 steps done · 1 repeat question saved"
  move_to(tab, "Trace a parcel", "A new order")
  tab.reload()
  expect progress(tab) == "3 of 16 steps done"
  expect copy_step(tab, "Order number · Order 2", "Copy question")
    == "And what's the number of the other order?"

  enter(tab, "Order number · Order 2", "50112")
  for button in ["Copy reply", "Copy again"] {
    expect copy_step(tab, "Promise to check back · 50112", button)
      == "Let me ask the carrier about order 50112. I'll check back with you in 2 minutes."
    tab.reload()
    expect progress(tab) == "5 of 16 steps done"
    expect procedures(tab) == ["Return an item · 48231", "Trace a parcel · 50112"]
  }
}

test "a procedure keeps its place, its done steps and its countdown, and leaves its answers" {
  set_time_limit(120s)
  tab = open_tab("/")
  open_chat(tab, "Ben")
  tab.click("Cancel an order")
  answer(tab, "Order number", "51877")
  answer(tab, "Email", "ben@example.com")
  add_for_another(tab, "order", "Change an address")
  enter(tab, "Order number · Order 2", "51900")
  _ = copy_step(tab, "Promise to check back · 51877", "Copy reply")
  wait(20s)
  move_to(tab, "Cancel an order · 51877", "51900")
  expect procedures(tab) == ["Cancel an order · 51900", "Change an address · 51900"]
  expect labeled_steps(tab, "done") == ["Order number", "Email", "Promise to check back 51900"]
  expect countdowns(tab) == ["Promise due in 0:40", "Cancel an order · 51900"]

  tab.click("Already sent")
  tab.click("Copy reply")
  expect tab.copied()
    == "I'm sorry, Ben, order 51900 has just left us. Refuse it at the door, and we'll refund it in full."
  expect countdowns(tab).is_empty() and known(tab).has("51877")
  trace_order(tab, "Ola", "51877")
  expect tab.texts(css(".problem")) == ["That's Ben's order number, so it wasn't saved."]
}

test "a question that only the moved procedure needed stops being out, and its order goes" {
  set_time_limit(120s)
  tab = maya_returning()
  add_for_another(tab, "order", "Trace a parcel")
  wait(10s)
  _ = copy_step(tab, "Order number · Order 2", "Copy question")
  wait(30s)
  move_to(tab, "Trace a parcel · Order 2", "48231")
  expect procedures(tab) == ["Return an item", "Trace a parcel"] and tab.count(css(".subject")) == 0
  expect progress(tab) == "1 of 15 steps done · 1 repeat question saved"
  expect steps(tab, "awaiting").is_empty() and reasons(tab) == ["Waiting on you for 0:00"]
  wait(20s)
  expect clocks(tab) == ["0:30", "0:30"]
}

test "an order that has only another's number goes with its last procedure, and so do the marks" {
  set_time_limit(120s)
  (is_moved, is_tracked) = each((true, false), (false, false), (false, true))
  tab = maya_with_parcel("48231")
  expect tab.count(css(".known .twin")) == 2
  if is_tracked {
    enter(tab, "Tracking number · 48231 (Order 2)", "TR-305-8826")
  }

  if is_moved {
    move_to(tab, "Trace a parcel · 48231 (Order 2)", "48231 (Order 1)")
  } else {
    tab.click("Remove: Trace a parcel · 48231 (Order 2)")
  }

  if is_tracked {
    expect tab.texts(css(".known:has(.twin) .subject")) == ["Order 1", "Order 2", "48231 (Order 2)"]
  } else {
    expect known(tab) == ["Maya", "48231"] and tab.count(css(".twin, .subject")) == 0
  }
}

test "a procedure that's moved to a new item asks about that, and leaves the other as it was" {
  set_time_limit(120s)
  tab = maya_returning()
  assign(tab, "Report damage")
  answer(tab, "Email", "maya@example.com")
  answer(tab, "Item", "kettle")
  expect progress(tab) == "3 of 13 steps done · 3 repeat questions saved"
  returning = tab.texts(css(".step .title"))[..8]
  expect places_for(tab, "Report damage") == ["A new item", "A new order"]
  move_to(tab, "Report damage", "A new item")
  expect progress(tab) == "3 of 16 steps done · 1 repeat question saved"
  expect tab.texts(css(".step .title"))[..8] == returning
  expect tab.texts(css(".step[data-stage=done] .answer")) == ["48231", "maya@example.com", "kettle"]

  expect copy_step(tab, "Item · Item 2", "Copy question") == "And which other item on order 48231?"
  enter(tab, "Item · Item 2", "lamp")
  expect copy_step(tab, "Damage · lamp", "Copy question")
    == "I'm sorry that the lamp arrived like that. Could you describe the damage?"
}

test "a procedure isn't offered a place that has it, and one about the customer has no Move" {
  set_time_limit(120s)
  tab = open_tab("/")
  trace_bens_two_parcels(tab)
  assign(tab, "Reset a password")
  for order in ["51877", "51900"] {
    expect places_for(tab, "Trace a parcel · {order}") == ["A new order"]
  }

  expect procedures(tab).size == 3 and tab.count(css(".assigned .move")) == 2
  expect tab.texts(css(".step .words")).filter(it => it.starts_with("Order number"))
    == ["Order number 51877", "Order number 51900"]
  expect known(tab) == ["Ben", "51877", "51900"]
  expect tab.texts(css(".step .subject"))
    == List<Text>.filled(6, "51877") + List<Text>.filled(6, "51900")
}

test "a moved procedure keeps its wordings, though the saved one has been edited since" {
  set_time_limit(120s)
  tab = open_tab("/")
  trace_order(tab, "Ben", "51877")
  tab.visit("/procedures/3")
  tab.type("Second wording of step 1", "And the next one, [name]?")
  for label in ["Save", "Desk"] { tab.click(label) }
  move_to(tab, "Trace a parcel", "A new order")
  tab.click("Copy question")
  expect tab.copied() == "And what's the number of the other order?"
}

test "a step that was done with the old order's number says so, until it's moved back" {
  set_time_limit(120s)
  tab = maya_returning()
  assign(tab, "Trace a parcel")
  enter(tab, "Address", "4 Mill Lane")
  _ = copy_step(tab, "Promise to check back", "Copy reply")
  move_to(tab, "Trace a parcel", "A new order")
  tab.click("Step: Promise to check back · Order 2")
  expect tab.texts(css(".why"))
    == ["The order number was 48231 before the move, and isn't known here yet."]

  enter(tab, "Order number · Order 2", "50112")
  expect tab.texts(css(".why")) == ["The order number was 48231, and is now 50112."]
  expect countdowns(tab) == ["Promise due in 2:00", "Trace a parcel · 50112"]

  move_to(tab, "Trace a parcel · 50112", "48231")
  expect steps(tab, "done") == ["Order number", "Address", "Promise to check back"]
  expect countdowns(tab) == ["Promise due in 2:00", "Trace a parcel · 48231"]
}

test "a removed copy's countdown runs beside that of one that's moved in, and stays behind" {
  set_time_limit(120s)
  tab = open_tab("/")
  trace_bens_two_parcels(tab)
  enter(tab, "Address", "4 Mill Lane")
  for order in ["51877", "51900"] {
    _ = copy_step(tab, "Promise to check back · {order}", "Copy reply")
  }

  tab.click("Remove: Trace a parcel · 51900")
  move_to(tab, "Trace a parcel · 51877", "51900")
  tab.reload()
  expect tab.texts(css(".reminder small")) == ["Trace a parcel · 51900", "Trace a parcel · 51900"]
  move_to(tab, "Trace a parcel · 51900", "51877")
  expect tab.texts(css(".reminder small")) == ["Trace a parcel · 51877", "Trace a parcel · 51900"]
}

// An earlier version saved this, 40 seconds after the tests' clock starts. Ben was promised news of
// 51877 at 0:00, and of 51900 at 0:30. Then the second copy was removed, and the first moved there.
const left_over_desk: [u8] = embed "golden/left_over_desk.json"

test "what a removed copy left is still its own in a chat that an earlier version saved" {
  set_time_limit(120s)
  tab = open_tab("/")
  wait(40s)
  tab.store(:local, "desk", left_over_desk.utf8_lossy().trim())
  tab.reload()
  expect labeled_steps(tab, "reopened") == ["Promise to check back 51900"]
  expect countdowns(tab) == both_countdowns("51900", "51900")

  move_to(tab, "Trace a parcel · 51900", "51877")
  expect labeled_steps(tab, "done").has("Promise to check back 51877")
  expect countdowns(tab) == both_countdowns("51877", "51900")

  assign(tab, "Trace a parcel · 51900")
  expect labeled_steps(tab, "done").has("Promise to check back 51900")
  move_to(tab, "Trace a parcel · 51900", "A new order")
  expect countdowns(tab) == both_countdowns("51877", "Order 3")

  // Reading it lost nothing, or the browser would have kept a copy that no wrap-up erases.
  expect tab.stored(:local, "desk.replaced") is none
}

fn both_countdowns(first: Str, second: Str) -> List<Text> {
  [
    "Promise due in 1:20",
    "Trace a parcel · {first}",
    "Promise due in 1:50",
    "Trace a parcel · {second}",
  ]
}

// Three orders and six procedures.
fn crowded() -> BrowserTab {
  tab = maya_returning()
  tab.resize(420, 800)
  for title in ["Trace a parcel", "Cancel an order"] { add_for_another(tab, "order", title) }
  add_for_another(tab, "item", "Report damage · 48231")
  for title in ["Change an address · Order 2", "Reset a password"] { assign(tab, title) }
  enter(tab, "Item · 48231 · Item 1", "stainless steel kettle with the blue handle and the lid")
  tab
}

fn expect_to_fit(tab: BrowserTab, parts: Str) {
  boxes = tab.bounding_boxes(css(parts))
  expect boxes.size > 1
  for at, box in boxes {
    expect box.width > 10.0 and box.x >= 0.0 and box.x + box.width <= 420.0
    expect box.y >= 0.0 and box.y + box.height <= 800.0
    expect boxes[..at].all(other => not other.overlaps(box))
  }

  for part in ["html", ".screen", ".picker"] { expect not tab.overflows_horizontally(css(part)) }
}

test "each procedure can be moved in a narrow window, by the mouse or by the keys alone" {
  set_time_limit(120s)
  uses_keys = each(false, true)
  tab = crowded()
  tab.focus("Wrap up")
  for at in 0..5 {
    if uses_keys { tab.press("tab") }
    expect_to_fit(tab, ".assigned :is(.swatch, .move, .chip-remove)")
    if uses_keys { tab.press("enter") } else { tab.click(css("#move-{at}")) }
    expect_to_fit(tab, "[role=menuitem] .place")
    expect not tab.overflows_horizontally(role(:menu))
    if uses_keys {
      for key in ["down", "enter"] { tab.press(key) }
    } else {
      tab.click(css("[role=menuitem]:nth-child(2)"))
    }

    expect tab.is_focused(css("#move-{at}"))
  }

  expect procedures(tab) == [
    "Return an item · Order 2",
    "Trace a parcel · Order 3",
    "Cancel an order · Order 2",
    "Report damage · Order 2",
    "Change an address · Order 3",
    "Reset a password",
  ]
}
