// Overruling a withheld reply.
import test_tabs { BrowserTab, css, open_tab }
import ../agent { answer, open_chat, open_step, steps, trace_parcel, wrap_up }

with test_tabs

const withheld = "This is withheld, because it has Ben's order number in it."

// Maya's Damage question has the number that Ben has since given for his order.
fn lego_set() -> BrowserTab {
  tab = open_tab("/")
  open_chat(tab, "Maya")
  tab.click("Report damage")
  answer(tab, "Order number", "48231")
  answer(tab, "Item", "Lego set 10281")
  trace_parcel(tab, "Ben")
  answer(tab, "Order number", "10281")
  tab.click("Chat with Maya")
  tab.set_clipboard("As it was")
  tab
}

test "an overruled reply is shown and can be copied, and the next is still withheld" {
  set_time_limit(120s)
  question = "I'm sorry that the Lego set 10281 arrived like that. Could you describe the damage?"
  tab = lego_set()
  expect tab.is_visible(withheld) and tab.is_disabled("Copy question")
  tab.click("It belongs here")
  expect tab.texts(css("#open-step .wording")) == [question]
  expect tab.copied() == "As it was" and steps(tab, "awaiting") == []

  tab.reload()
  tab.click("Copy question")
  expect tab.copied() == question
  answer(tab, "Damage", "The box is crushed")
  expect open_step(tab) == "Remedy" and tab.is_visible(withheld)
  expect tab.is_disabled("Copy question")

  wrap_up(tab)
  expect not (tab.stored(:local, "desk") else "").contains("Lego")
}

test "a double click shows the reply, and doesn't copy it" {
  set_time_limit(120s)
  tab = lego_set()
  tab.double_click("It belongs here")
  expect tab.is_enabled("Copy question") and steps(tab, "awaiting") == []
  expect tab.copied() == "As it was"
}
