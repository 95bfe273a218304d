import test_tabs { css, open_tab, role }
import ../agent { answer, assign, change_bens_address, correct, open_chat, open_maya, open_step }
import ../agent { steps }
import ../state/clipboard { Copier }

with test_tabs

test "a question is copied, answered, and filled into later replies" {
  tab = open_tab("/")
  open_maya(tab)
  tab.click("Copy question")
  expect tab.copied() == "I can help with that. Could you give me your order number?"
  expect steps(tab, "awaiting") == ["Order number"]
  answer(tab, "Order number", " 48213 ")
  answer(tab, "Email", "maya@example.com")
  tab.click("Copy question")
  expect tab.copied() == "I have order 48213 open. Which item is this about?"
  expect tab.texts(css(".progress")) == ["2 of 17 steps done · 4 repeat questions saved"]
}

test "a procedure that's added later doesn't ask again" {
  tab = open_tab("/")
  change_bens_address(tab)
  tab.click("Copy reply")
  expect tab.copied() == "That's changed, Ben. From now on, we'll deliver to 4 Mill Lane."
  assign(tab, "Trace a parcel")
  expect open_step(tab) == "Promise to check back"
}

test "a later step can be read and answered, but not copied" {
  tab = open_tab("/")
  open_maya(tab)
  tab.click("Step: Remedy")
  expect tab.texts(css(".blank")) == ["item"] and not tab.is_visible("Copy question")
  tab.click("Replacement")
  expect open_step(tab) == "Order number" and tab.is_visible("Copy question")
  expect steps(tab, "to_do").filter(title => title.starts_with("Explain"))
    == ["Explain the exchange"]
}

test "a half-typed answer stays in its own chat" {
  tab = open_tab("/")
  open_maya(tab)
  tab.type(role(:field, "Order number"), "482")
  open_chat(tab, "Ben")
  tab.click("Return an item")
  expect tab.value(role(:field, "Order number")) == ""
  tab.click("Save Order number")
  expect tab.is_visible("Type the answer first.")
  tab.click("Chat with Maya")
  expect tab.value(role(:field, "Order number")) == "482"
}

test "an answer that's pasted into the wrong chat is refused" {
  tab = open_tab("/")
  change_bens_address(tab)
  open_maya(tab)
  answer(tab, "Order number", "b2002")
  expect tab.is_visible("That's Ben's order number, so it wasn't saved.")
  expect steps(tab, "done") == []
}

test "other words around a detail don't get it into the wrong chat" {
  tab = open_tab("/")
  open_chat(tab, "Ben")
  tab.click("Change an address")
  answer(tab, "Order number", "Order #48213")
  answer(tab, "Email", "ben@example.com")
  open_maya(tab)
  answer(tab, "Order number", "48213")
  expect tab.has_text(css(".problem"), "That's Ben's order number")
  answer(tab, "Order number", "Order #51877")
  answer(tab, "Email", "it's...ben@example.com")
  expect tab.has_text(css(".problem"), "That's Ben's email")
  expect steps(tab, "done") == ["Order number"]
}

test "a reply with another customer's detail in it is neither shown nor copied" {
  tab = open_tab("/")
  change_bens_address(tab)
  correct(tab, "name", "Ben 48213")
  open_maya(tab)
  answer(tab, "Order number", "48213")
  tab.click("Chat with Ben 48213")
  expect tab.has_text(css("#open-step"), "has Maya's order number in it")
  expect not tab.has_text(css("#open-step"), "48213") and tab.is_disabled("Copy reply")
}

test "the page says whose reply was copied last" {
  tab = open_tab("/")
  open_chat(tab, "Maya")
  tab.click("Copy greeting")
  expect tab.is_visible(
    "Copied for Maya: Hi Maya, thanks for getting in touch. What can I do for you today?"
  )
  open_chat(tab, "Ben")
  expect tab.is_visible("The last reply you copied is Maya's. Don't paste it in this chat.")
}

test "the warning outlasts the chat that the reply was for, and then its name" {
  set_time_limit(120s)
  tab = open_tab("/")
  open_chat(tab, "Ben")
  open_chat(tab, "Maya")
  tab.click("Copy greeting")
  tab.click("Wrap up")
  expect tab.is_visible("The last reply you copied is Maya's. Don't paste it in this chat.")
  for label in ["Shift", "Start a new shift", "Clear", "Desk"] { tab.click(label) }
  expect tab.has_text(css(".notes"), "The last reply you copied is another customer's.")
}

type RefusingCopier {}

RefusingCopier is Copier {
  fn write(self, _text: Str) -> Copier.write { :refused }
}

test "a reply that couldn't be copied doesn't count as sent" with Copier = RefusingCopier {} {
  tab = open_tab("/")
  open_maya(tab)
  tab.click("Copy question")
  expect tab.has_text(css(".toast"), "wouldn't copy") and steps(tab, "awaiting") == []
  tab.click("I wrote it myself")
  expect steps(tab, "awaiting") == ["Order number"]
}

test "a step that was marked by mistake can be marked as not done" {
  tab = open_tab("/")
  change_bens_address(tab)
  tab.click("Step: Update the address")
  tab.click("Mark as not done")
  expect steps(tab, "to_do") == ["Update the address", "Confirm the address"]
}

test "a double click does one step, though the next button takes its place" {
  set_time_limit(120s)
  tab = open_tab("/")
  change_bens_address(tab)
  assign(tab, "Reset a password")
  tab.double_click("Copy reply")
  expect steps(tab, "to_do") == ["Send a reset link", "Explain the link"]
  tab.double_click("Mark as done")
  expect steps(tab, "to_do") == ["Explain the link"]
}
