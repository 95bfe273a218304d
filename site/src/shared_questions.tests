// Changing a question that several procedures have.
import test_tabs { BrowserTab, css, open_tab }
import ./agent { open_chat, write_step }

with test_tabs

const accept = "Change them all"

fn add_store_credit(tab: BrowserTab) {
  tab.visit("/procedures/1")
  tab.paste("Choices of step 4", "Store credit,")
  tab.click("Save")
}

fn remedies_in_new_chat(tab: BrowserTab, name: Str, procedure: Str) -> List<Text> {
  tab.visit("/")
  open_chat(tab, name)
  tab.click(procedure)
  remedies(tab)
}

fn remedies(tab: BrowserTab) -> List<Text> {
  tab.click("Step: Remedy")
  tab.texts(css(".choices button"))
}

test "a new choice goes into every procedure if that's accepted, and into no chat under way" {
  set_time_limit(120s)
  tab = open_tab("/")
  expect remedies_in_new_chat(tab, "Ben", "Report damage") == ["Refund", "Replacement"]
  add_store_credit(tab)
  expect tab.is_visible(
    "Remedy is also in “Report damage”. “Report damage” has no step for “Store credit”. Their wordings and the chats under way stay as they are."
  )

  tab.click("Cancel")
  for procedure in ["Return an item", "Report damage"] {
    expect remedies_in_new_chat(tab, "Ola", procedure) == ["Refund", "Replacement"]
  }

  tab.visit("/procedures/1")
  for label in ["Save", accept] { tab.click(label) }
  for procedure in ["Return an item", "Report damage"] {
    expect remedies_in_new_chat(tab, "Ola", procedure) == ["Refund", "Replacement", "Store credit"]
  }

  tab.click("Chat with Ben")
  expect remedies(tab) == ["Refund", "Replacement"]
}

test "a choice that another procedure depends on can't be renamed" {
  set_time_limit(120s)
  tab = open_tab("/procedures/1")
  tab.click("Remove: Replacement")
  tab.paste("Choices of step 4", "Exchange,")
  tab.type("When step 8 is needed", "if the remedy is “Exchange”")
  tab.click("Save")
  expect tab.texts(css(".problem")) == [
    "“Report damage” has a step that depends on “Replacement”. Change that first, or keep the choice.",
  ]
  expect not tab.is_visible(accept)
  expect remedies_in_new_chat(tab, "Ola", "Return an item") == ["Refund", "Replacement"]
}

test "another tick is asked about too, and then guards the answer in each procedure" {
  set_time_limit(120s)
  tab = open_tab("/procedures/1")
  tab.click(css("li:nth-child(3) input[type=checkbox]"))
  tab.click("Save")
  expect tab.has_text(
    css("dialog"),
    "Item is also in “Report damage”. Its answer will be kept out of other chats.",
  )

  tab.click(accept)
  tab.visit("/procedures/4")
  expect tab.is_checked(css("li:nth-child(2) input[type=checkbox]"))
}

test "nothing is saved if another tab changes what she was asked about" {
  set_time_limit(120s)
  first = open_tab("/")
  add_store_credit(first)
  second = open_tab("/procedures/4")
  second.paste("Choices of step 4", "Repair,")
  for label in ["Save", accept] { second.click(label) }
  for label in [accept, "Replace"] { first.click(label) }
  expect first.has_text(css(".toast"), "Not saved")
  expect remedies_in_new_chat(second, "Ola", "Return an item")
    == ["Refund", "Replacement", "Repair"]

  first.click("Save")
  expect first.has_text(css("dialog"), "“Repair” will no longer be offered.")
}

test "a draft that's waiting in this tab gets the new choice, and keeps its own changes" {
  set_time_limit(120s)
  tab = open_tab("/procedures/4")
  tab.type("Wording of step 4", "What would you like?")
  add_store_credit(tab)
  tab.click(accept)
  tab.click("Edit Report damage")
  tab.click("Save")
  expect tab.address() == "/procedures"
  expect remedies_in_new_chat(tab, "Ola", "Report damage")
    == ["Refund", "Replacement", "Store credit"]
  expect tab.is_visible("What would you like?")
}

test "a draft that has other choices of its own keeps them, and is asked about in its turn" {
  set_time_limit(120s)
  tab = open_tab("/procedures/4")
  tab.paste("Choices of step 4", "Repair,")
  add_store_credit(tab)
  for label in [accept, "Edit Report damage", "Save"] { tab.click(label) }
  expect tab.has_text(
    css("dialog"),
    "“Return an item” has no step for “Repair”. “Store credit” will no longer be offered.",
  )
}

test "what a question is about is changed in every procedure, once that's accepted" {
  set_time_limit(120s)
  tab = open_tab("/procedures/3")
  expect tab.value("What step 2 is about") == "customer"
  tab.type("What step 2 is about", "an order")
  tab.click("Save")
  expect tab.has_text(
    css("dialog"),
    "Address is also in “Change an address”. It will be about an order, and not the customer.",
  )

  tab.click(accept)
  tab.visit("/procedures/2")
  expect tab.value("What step 3 is about") == "order"
}

test "a new question is about an item, unless its name is known or the agent says otherwise" {
  set_time_limit(120s)
  tab = open_tab("/procedures/0")
  write_step(tab, "Ask the customer something", 1, "Size", "Which size?")
  expect tab.value("What step 1 is about") == "item"
  for (name, scope) in [("Email", "customer"), ("Email of the giver", "item")] {
    tab.type("Name of step 1", name)
    expect tab.value("What step 1 is about") == scope
  }

  tab.type("What step 1 is about", "an order")
  for name in ["Order number", "Order number on the box"] { tab.type("Name of step 1", name) }
  expect tab.value("What step 1 is about") == "order"
}

test "a draft from before questions had a scope gets the usual ones, and keeps a change to them" {
  set_time_limit(120s)
  tab = open_tab("/")
  email = `{"id":1,"kind":"ask","title":"Email","wording":"Which email?","is_personal":true}`
  draft = `[[6,{"id":6,"title":"Reset a password","color":"teal","steps":[` + email + `]}]]`
  tab.store(:session, "procedure drafts", draft)
  tab.visit("/procedures/6")
  expect tab.value("Wording of step 1") == "Which email?"
  expect tab.value("What step 1 is about") == "customer"
  tab.type("What step 1 is about", "an order")
  tab.reload()
  expect tab.value("What step 1 is about") == "order"
}
