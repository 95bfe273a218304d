// A countdown whose order has gone.
import test_tabs { BrowserTab, open_tab, wait }
import ./agent { add_for_another, answer, assign, copy_step, countdowns, enter, maya_with_parcel }
import ./agent { move_to, promise_parcel, reasons }

with test_tabs

// Maya has a return for 48231, a parcel for a second order with `number`, and a cancellation for
// 50112. She has just been promised news of the parcel.
fn promised_for(number: Str) -> BrowserTab {
  tab = maya_with_parcel(number)
  add_for_another(tab, "order", "Cancel an order")
  enter(tab, "Order number · Order 3", "50112")
  enter(tab, "Address", "4 Mill Lane")
  label = if number == "48231" { "48231 (Order 2)" } else { number }
  _ = copy_step(tab, "Promise to check back · {label}", "Copy reply")
  tab
}

test "a countdown passes to the order with the same number, and a reply there keeps it" {
  set_time_limit(120s)
  tab = promised_for("48231")
  wait(20s)
  tab.click("Remove: Trace a parcel · 48231 (Order 2)")
  expect countdowns(tab) == ["Promise due in 1:40", "Trace a parcel · 48231"]
  assign(tab, "Trace a parcel · 48231")
  _ = copy_step(tab, "Promise to check back · 48231", "Copy reply")
  expect countdowns(tab) == ["Promise due in 2:00", "Trace a parcel · 48231"]

  enter(tab, "Tracking number · 48231", "TR-118-7450")
  tab.click("On its way")
  _ = copy_step(tab, "Say that it's coming · 48231", "Copy reply")
  expect countdowns(tab).is_empty()
  wait(130s)
  expect countdowns(tab).is_empty() and reasons(tab) == ["Waiting on you for 2:10"]
}

test "a countdown whose order went with no number is kept by its procedure's reply for any order" {
  set_time_limit(120s)
  tab = promised_for("51900")
  move_to(tab, "Trace a parcel · 51900", "A new order")
  wait(20s)
  tab.click("Remove: Trace a parcel · Order 4")
  tab.reload()
  enter(tab, "Email", "maya@example.com")
  _ = copy_step(tab, "Item · 48231", "Copy question")
  assign(tab, "Trace a parcel · 48231")
  move_to(tab, "Trace a parcel · 48231", "50112")
  expect countdowns(tab) == ["Promise due in 1:40", "Trace a parcel"]
  assign(tab, "Trace a parcel · 48231")
  _ = copy_step(tab, "Promise to check back · 48231", "Copy reply")
  expect countdowns(tab) == ["Promise due in 2:00", "Trace a parcel · 48231"]
}

test "a countdown that passes to a finished procedure runs until the agent has checked back" {
  set_time_limit(120s)
  tab = open_tab("/")
  promise_parcel(tab, "Maya", "48231")
  answer(tab, "Tracking number", "TR-118-7450")
  for label in ["On its way", "Copy reply"] { tab.click(label) }
  add_for_another(tab, "order", "Trace a parcel")
  enter(tab, "Order number · Order 2", "48231")
  tab.click("Copy reply")
  wait(20s)
  tab.click("Remove: Trace a parcel · 48231 (Order 2)")
  running: List<Text> = ["Promise due in 1:40", "Trace a parcel"]
  expect countdowns(tab) == running
  _ = copy_step(tab, "Say that it's coming", "Copy again")
  expect countdowns(tab) == running
  tab.click("I've checked back")
  expect countdowns(tab).is_empty()
}
