import test_tabs { css, open_tab, role, wait }
import ../agent { answer, assign, change_bens_address, open_chat, open_step, steps, write_step }

with test_tabs

test "a new procedure shares a question, branches, and counts down" {
  set_time_limit(120s)
  tab = open_tab("/procedures")
  tab.click("New procedure")
  tab.type("Title", "Gift wrap")
  tab.click("Share a question")
  tab.click(role(:menuitem, "Order number"))
  write_step(tab, "Ask the customer something", 2, "Paper", "Which paper for order ")
  tab.click("Add [order number] to step 2")
  tab.paste("Choices of step 2", "Red, Gold,")
  write_step(tab, "Promise to check back", 3, "Find gold", "[paper] is rare. Give me [wait].")
  tab.type("When step 3 is needed", "if the paper is “Gold”")
  tab.type("Minutes", "7")
  tab.click("Save")

  tab.click("Desk")
  open_chat(tab, "Ola")
  tab.click("Gift wrap")
  assign(tab, "Cancel an order")
  answer(tab, "Order number", "7007")
  expect tab.texts(css("#open-step .wording")) == ["Which paper for order 7007"]
  expect tab.texts(css(".condition")).first() == "if “Gold”"
  tab.click("Gold")
  tab.click("Copy reply")
  expect tab.copied() == "Gold is rare. Give me 7 minutes."
  expect tab.texts(css(".reminder strong")) == ["Promise due in 7:00"]
}

test "a step that's moved above the question it needs can't be saved" {
  set_time_limit(120s)
  tab = open_tab("/procedures/6")
  tab.drag(css("li:nth-child(2) > button"), css("li:nth-child(1) > button"))
  expect tab.value("Name of step 1") == "Send a reset link"
  tab.click("Save")
  expect tab.texts(css(".problem")) == ["No earlier step is sure to have found out [email]."]
  expect tab.is_focused(css(".problem"))
  tab.click("Discard changes")
  expect tab.texts(css("article:last-child .name")).first() == "Email"
}

test "a draft survives being called away, and saving it leaves a chat as it was" {
  tab = open_tab("/")
  change_bens_address(tab)
  tab.visit("/procedures/2")
  tab.type("Wording of step 5", "Moved to [address].")
  tab.click("Go to Ben")
  tab.visit("/procedures")
  expect tab.is_visible("Unsaved changes")
  tab.click("Edit Change an address")
  expect tab.value("Wording of step 5") == "Moved to [address]."
  tab.click("Save")
  expect not tab.is_visible("Unsaved changes")

  tab.click("Go to Ben")
  expect tab.has_text(css("#open-step .wording"), "That's changed, Ben.")
  tab.click("Remove: Change an address")
  tab.click("Change an address")
  expect tab.texts(css("#open-step .wording")) == ["Moved to 4 Mill Lane."]
}

test "a customer's detail that's typed into a procedure stays out of other replies" {
  set_time_limit(120s)
  tab = open_tab("/procedures/6")
  tab.type("Wording of step 1", "What's your email? Is it ben@example.com?")
  tab.click("Save")
  tab.click("Desk")
  change_bens_address(tab)
  open_chat(tab, "Ola")
  tab.click("Reset a password")
  expect tab.is_disabled("Copy question") and not tab.screen().contains("ben@example.com")
}

test "an empty procedure says what it lacks, and a missing one says so" {
  tab = open_tab("/procedures/0")
  tab.click("Save")
  expect tab.texts(css(".problem")) == ["Give the procedure a title."]
  tab.visit("/procedures/77")
  expect tab.is_visible("See them all")
}

test "an answer that's no longer one of the choices has to be chosen again" {
  set_time_limit(120s)
  tab = open_tab("/")
  open_chat(tab, "Ben")
  tab.click("Trace a parcel")
  answer(tab, "Order number", "48213")
  answer(tab, "Address", "4 Mill Lane")
  tab.click("Copy reply")
  answer(tab, "Tracking number", "TR-118-7450")
  tab.click("On its way")

  tab.visit("/procedures/3")
  tab.click("Remove: On its way")
  tab.paste("Choices of step 5", "In transit,")
  tab.type("When step 6 is needed", "if the parcel status is “In transit”")
  tab.click("Save")
  tab.visit("/")
  tab.click("Remove: Trace a parcel")
  tab.click("Trace a parcel")
  expect steps(tab, "reopened") == ["Parcel status"]
  expect tab.texts(css(".why")) == ["“On its way” isn't one of the choices, so choose again."]
  expect tab.texts(css("#open-step button")).all(label => label != "It still stands")

  tab.click("In transit")
  expect open_step(tab) == "Say that it's coming"
}
