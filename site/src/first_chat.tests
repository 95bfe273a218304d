// The example in README.md, step by step. Change the two together.
import test_tabs { css, open_tab }
import ./agent { answer, assign, clipboard_note, correct, open_chat, progress, reasons, steps }

test "a first chat goes as README.md shows" with test_tabs {
  set_time_limit(120s)
  tab = open_tab("/")
  expect tab.is_visible("Or start a real chat")
  open_chat(tab, "Maya")
  tab.click("Change an address")
  assign(tab, "Reset a password")
  expect progress(tab) == "0 of 7 steps done · 1 repeat question saved"

  tab.click("Copy question")
  expect tab.copied() == "I can help with that. Could you give me your order number?"
  expect reasons(tab)[0].starts_with("Their turn")
  answer(tab, "Order number", "48213")
  answer(tab, "Email", "maya@example.com")
  answer(tab, "Address", "4 Mill Lane")
  for label in ["Mark as done", "Copy reply"] { tab.click(label) }
  expect tab.copied() == "That's changed, Maya. From now on, we'll deliver to 4 Mill Lane."

  correct(tab, "address", "9 Kiln Road")
  expect steps(tab, "reopened") == ["Update the address", "Confirm the address"]
  expect clipboard_note(tab) == "The last reply you copied is out of date. Don't paste it."
  for label in ["Mark as done", "Copy reply"] { tab.click(label) }
  expect tab.copied() == "That's changed, Maya. From now on, we'll deliver to 9 Kiln Road."
  for label in ["Mark as done", "Copy reply"] { tab.click(label) }
  expect tab.is_visible("Every step is done")

  tab.click("Wrap up with Maya")
  expect tab.is_visible(
    "Wrapped up with Maya. Kept the order number, email and address for guarding only, and erased the other answers."
  )

  tab.click("Shift")
  expect tab.texts(css("tbody tr > :first-child")) == ["Maya"]
    and tab.count(css("tbody .time")) == 2
}
