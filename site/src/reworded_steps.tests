// Which answers a step has used, once its procedure has been reworded.
import test_tabs { BrowserTab, css, open_tab }
import ./agent { answer, change_bens_address, copy_step, correct, open_chat, reword, steps }

with test_tabs

const with_number = "Order [order number] now goes to [address]."

// Ben has been through all of Change an address, whose last step has been reworded since.
fn ben_reworded() -> BrowserTab {
  tab = open_tab("/")
  change_bens_address(tab, order: "51877")
  tab.click("Copy reply")
  reword(tab, "Change an address", 5, with_number)
  tab
}

test "a correction reopens a reply that was copied again in a new wording, and says why" {
  set_time_limit(120s)
  tab = ben_reworded()
  expect copy_step(tab, "Confirm the address", "Copy again")
    == "Order 51877 now goes to 4 Mill Lane."
  tab.reload()

  // Only the first wording had the name.
  correct(tab, "name", "Benjamin")
  expect steps(tab, "reopened") == ["Confirm the address"]
  correct(tab, "name", "Ben")
  correct(tab, "order number", "51900")
  expect steps(tab, "reopened") == ["Update the address", "Confirm the address"]
  tab.click("Mark as done")
  expect tab.texts(css(".why")) == ["The order number was 51877, and is now 51900."]
  tab.click("Copy reply")
  expect tab.copied() == "Order 51900 now goes to 4 Mill Lane."
}

test "a wording that was never copied adds no answer, even if its step is left to stand" {
  set_time_limit(120s)
  tab = ben_reworded()
  correct(tab, "order number", "51900")
  expect steps(tab, "reopened") == ["Update the address"]
  tab.click("Mark as done")
  correct(tab, "name", "Benjamin")
  tab.click("It still stands")
  correct(tab, "order number", "51877")
  expect steps(tab, "reopened") == ["Update the address"]
  correct(tab, "name", "Ben")
  expect steps(tab, "reopened") == ["Update the address", "Confirm the address"]
}

test "a question has used the wording that it was put in, and not the one that it's answered in" {
  set_time_limit(120s)
  tab = open_tab("/")
  open_chat(tab, "Maya")
  tab.click("Report damage")
  answer(tab, "Order number", "48213")
  tab.click("Copy question")
  reword(tab, "Report damage", 2, "Which item, [name]?")
  answer(tab, "Item", "kettle")
  correct(tab, "name", "Maia")
  expect steps(tab, "reopened").is_empty()
  correct(tab, "order number", "48231")
  expect steps(tab, "reopened") == ["Item"]
}
