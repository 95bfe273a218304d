// Overruling a withheld reply.
import test_tabs { BrowserTab, css, open_tab, wait }
import ../agent { answer, open_chat, open_step, promise, reasons, steps, trace_order, trace_parcel }
import ../agent { wrap_up }

with test_tabs

const withheld = "This is withheld, because it has Ben's order number in it. Correct whichever answer or procedure is wrong, if any is."

// Maya's Damage question has the number that Ben has since given for his order.
fn lego_set() -> BrowserTab {
  tab = open_tab("/")
  open_chat(tab, "Maya")
  tab.click("Report damage")
  answer(tab, "Order number", "48231")
  answer(tab, "Item", "Lego set 10281")
  trace_order(tab, "Ben", "10281")
  tab.click("Chat with Maya")
  tab.set_clipboard("As it was")
  tab
}

test "an overruled reply is shown and can be copied, and the next is still withheld" {
  set_time_limit(120s)
  question = "I'm sorry that the Lego set 10281 arrived like that. Could you describe the damage?"
  tab = lego_set()
  expect tab.is_visible(withheld) and tab.is_disabled("Copy question")
  tab.click("It belongs here")
  expect tab.texts(css("#open-step .wording")) == [question]
  expect tab.copied() == "As it was" and steps(tab, "awaiting") == []

  tab.reload()
  tab.click("Copy question")
  expect tab.copied() == question
  answer(tab, "Damage", "The box is crushed")
  expect open_step(tab) == "Remedy" and tab.is_visible(withheld)
  expect tab.is_disabled("Copy question")

  wrap_up(tab)
  expect not (tab.stored(:local, "desk") else "").contains("Lego")
}

test "a double click shows the reply, and doesn't copy it" {
  set_time_limit(120s)
  tab = lego_set()
  tab.double_click("It belongs here")
  expect tab.is_enabled("Copy question") and steps(tab, "awaiting") == []
  expect tab.copied() == "As it was"
}

// Every reply that has this customer's name is withheld, and the open step's doesn't have it.
fn named_for_a_number() -> BrowserTab {
  tab = open_tab("/")
  trace_order(tab, "Ben", "10281")
  trace_parcel(tab, "Guest 10281")
  tab
}

test "a promise that's withheld can be overruled, and so can asking for more time" {
  set_time_limit(120s)
  hold = "Let me look into that, Guest 10281. I'll check back with you in 2 minutes."
  tab = named_for_a_number()
  promise(tab, "5 minutes")
  expect tab.is_visible(withheld)
  tab.click("Cancel")
  expect not tab.is_visible(withheld)

  tab.press("p")
  tab.click("It belongs here")
  expect tab.texts(css(".reminder .wording")) == [hold] and tab.copied() != hold
  wait(1s)
  tab.click("Copy promise")
  expect tab.copied() == hold and reasons(tab)[1] == "Promise due in 2:00"

  expect tab.is_visible(withheld) and tab.is_disabled("Ask for 2 more minutes")
  wait(1s)
  tab.click("It belongs here")
  wait(1s)
  tab.click("Ask for 2 more minutes")
  expect tab.copied()
    == "I haven't forgotten you, Guest 10281. I'm still on it, and will be back in 2 minutes."
}

test "a nudge that's withheld can be overruled" {
  set_time_limit(120s)
  tab = named_for_a_number()
  tab.click("Copy question")
  wait(3m)
  expect tab.is_visible(withheld) and tab.is_disabled("Copy “still there?”")
  tab.click("It belongs here")
  tab.click("Copy “still there?”")
  expect (tab.copied() else "").starts_with("Are you still there, Guest 10281?")
}
