import test_tabs { css, open_tab, role }
import ../agent { answer, change_bens_address, correct, open_chat, open_step, steps }

with test_tabs

test "a correction reopens just the steps that used the answer, and says why" {
  tab = open_tab("/")
  change_bens_address(tab)
  tab.click("Copy reply")
  expect tab.texts(css(".known dt")) == [
    "Name used in 1 step",
    "Order number used in 1 step",
    "Email used in 1 step",
    "Address used in 2 steps",
  ]

  correct(tab, "address", "9 Kiln Road")
  expect steps(tab, "reopened") == ["Update the address", "Confirm the address"]
  expect tab.is_visible("The last reply you copied is out of date. Don't paste it.")
  expect steps(tab, "done") == ["Order number", "Email", "Address"]
  expect tab.texts(css(".why")) == ["The address was 4 Mill Lane, and is now 9 Kiln Road."]
  expect tab.texts(css(".count")) == ["3 of 5 · 2 reopened"]
  expect tab.texts(css(".known dd")) == ["Ben", "B-2002", "ben@example.com", "9 Kiln Road"]

  tab.click("Mark as done")
  tab.click("Copy reply")
  expect tab.copied() == "That's changed, Ben. From now on, we'll deliver to 9 Kiln Road."
  expect tab.texts(css(".count")) == ["5 of 5"]
}

test "a reopened step can be left to stand" {
  tab = open_tab("/")
  change_bens_address(tab)
  tab.click("Copy reply")
  correct(tab, "name", "Benjamin")
  expect tab.texts(css("h1")) == ["Benjamin"] and open_step(tab) == "Confirm the address"
  tab.click("It still stands")
  expect steps(tab, "done").size == 5
}

test "a correction that's abandoned, or that changes nothing, reopens nothing" {
  tab = open_tab("/")
  change_bens_address(tab)
  tab.click("Correct address")
  tab.type(role(:field, "Corrected address"), "9 Kil")
  tab.press("escape")
  tab.click("Correct address")
  expect tab.value(role(:field, "Corrected address")) == "4 Mill Lane"
  tab.click("Save Corrected address")
  expect steps(tab, "done").size == 4
}

test "a change of mind asks for the old branch to be taken back first" {
  tab = open_tab("/")
  open_chat(tab, "Ola")
  tab.click("Cancel an order")
  answer(tab, "Order number", "7007")
  answer(tab, "Email", "ola@example.com")
  tab.click("Copy reply")
  tab.click("Not yet sent")
  tab.click("Mark as done")
  tab.click("Correct packing status")
  tab.click("Already sent")
  expect steps(tab, "obsolete") == ["Cancel the order"]
  expect tab.is_visible("So this step no longer applies. Undo it in the store.")
  tab.click("I've taken it back")
  expect steps(tab, "obsolete") == [] and steps(tab, "to_do") == ["Say that it has left"]
}

test "a correction reopens a question that was answered ahead of its turn" {
  tab = open_tab("/")
  open_chat(tab, "Ben")
  tab.click("Trace a parcel")
  tab.click("Step: Tracking number")
  answer(tab, "Tracking number", "TR-118-7450")
  answer(tab, "Order number", "48213")
  expect steps(tab, "done") == ["Order number", "Tracking number"]
  correct(tab, "order number", "48231")
  expect steps(tab, "reopened") == ["Tracking number"]

  tab.click("Step: Tracking number")
  expect tab.texts(css(".why")) == ["The order number was 48213, and is now 48231."]
}

test "an answer that has a lock is guarded, though it was entered before that was ticked" {
  set_time_limit(120s)
  tab = open_tab("/")
  open_chat(tab, "Ben")
  tab.click("Report damage")
  tab.click("Step: Damage")
  answer(tab, "Damage", "See photo IMG-99812")
  tab.visit("/procedures/4")
  tab.click(css("li:nth-child(3) input[type=checkbox]"))
  tab.click("Save")
  tab.visit("/")
  tab.click("Remove: Report damage")
  tab.click("Report damage")
  expect tab.count(css(".known .lock")) == 1

  open_chat(tab, "Maya")
  tab.click("Report damage")
  answer(tab, "Order number", "See photo IMG-99812")
  expect steps(tab, "done") == [] and tab.has_text(css(".problem"), "That's Ben's damage")
}
