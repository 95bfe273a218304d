// Overruling a refused answer.
import test_tabs { BrowserTab, css, open_tab, role, wait }
import ../agent { answer, clocks, correct, open_chat, reasons, steps, trace_order, trace_parcel }
import ../agent { wrap_up }

with test_tabs

fn problems(tab: BrowserTab) -> List<Text> { tab.texts(css(".problem")) }

fn copies_promise(tab: BrowserTab, name: Str, order: Str) -> Bool {
  tab.click("Chat with {name}")
  tab.set_clipboard("")
  tab.click("Copy reply")
  tab.copied()
    == "Let me ask the carrier about order {order}. I'll check back with you in 2 minutes."
}

test "a customer who comes back can use their order number, and waits from when it's saved" {
  set_time_limit(120s)
  tab = open_tab("/")
  trace_order(tab, "Ben", "51877")
  wrap_up(tab)
  trace_parcel(tab, "Ben")
  tab.click("Copy question")
  wait(20s)
  answer(tab, "Order number", "51877")
  expect problems(tab) == ["That's Ben's order number (wrapped up), so it wasn't saved."]
  wait(10s)
  tab.click("It belongs here")
  wait(10s)
  expect reasons(tab) == ["Waiting on you for 0:10"] and clocks(tab) == ["0:10", "0:30"]
  answer(tab, "Address", "4 Mill Lane")
  expect copies_promise(tab, "Ben", "51877")
}

test "an overruled answer outlasts a reload, and covers no other answer and no correction" {
  set_time_limit(120s)
  refusal = "That's Ben's order number, so it wasn't saved."
  tab = open_tab("/")
  trace_order(tab, "Ben", "1001")
  answer(tab, "Address", "4 Mill Lane")
  open_chat(tab, "Maya")
  tab.click("Change an address")
  answer(tab, "Order number", "48231")
  answer(tab, "Email", "maya@example.com")
  answer(tab, "Address", "1001 Main Street")
  expect problems(tab) == [refusal]
  tab.press("enter")
  tab.press_in(role(:field, "Address"), "enter")
  tab.click("Save Address")
  expect problems(tab) == [refusal] and steps(tab, "done") == ["Order number", "Email"]

  tab.click("It belongs here")
  tab.reload()
  tab.click("Mark as done")
  tab.click("Copy reply")
  expect tab.copied() == "That's changed, Maya. From now on, we'll deliver to 1001 Main Street."
  expect copies_promise(tab, "Ben", "1001")

  tab.click("Chat with Maya")
  correct(tab, "order number", "1001")
  correct(tab, "address", "1001 High Street")
  expect problems(tab) == [refusal, refusal] and steps(tab, "done").size == 5
}

test "three customers can give the same answer, if each match is overruled" {
  set_time_limit(120s)
  tab = open_tab("/")
  trace_order(tab, "Ben", "none")
  answer(tab, "Address", "4 Mill Lane")
  trace_order(tab, "Maya", "none")
  tab.click("It belongs here")
  answer(tab, "Address", "27 Larch Avenue")
  for name in ["Ben", "Maya"] {
    tab.click("Chat with {name}")
    expect tab.is_enabled("Copy reply")
  }

  trace_order(tab, "Priya", "none")
  expect problems(tab) == ["That's Ben's order number and Maya's order number, so it wasn't saved."]
  tab.click("It belongs here")
  answer(tab, "Address", "9 Quay Road")
  for name in ["Ben", "Maya", "Priya"] { expect copies_promise(tab, name, "none") }
}

test "the offer goes when the answer is typed over, in either of its fields" {
  tab = open_tab("/")
  trace_order(tab, "Ben", "1001")
  trace_order(tab, "Maya", "48231")
  for field in ["Corrected order number", "Order number"] {
    tab.click("Step: Order number")
    correct(tab, "order number", "1001")
    expect tab.is_visible("It belongs here")
    tab.type(role(:field, field), "1002")
    expect not tab.is_visible("It belongs here")
    tab.click("Cancel")
  }
}

test "a refusal names a match that another tab makes while it's shown" {
  first = open_tab("/")
  trace_order(first, "Ben", "none")
  trace_order(first, "Maya", "none")
  second = open_tab("/")
  trace_order(second, "Priya", "none")
  second.click("It belongs here")
  expect problems(first)
    == ["That's Ben's order number and Priya's order number, so it wasn't saved."]

  first.click("It belongs here")
  answer(second, "Address", "9 Quay Road")
  expect steps(first, "done") == ["Order number"] and copies_promise(second, "Priya", "none")
}
