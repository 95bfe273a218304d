import test_tabs { BrowserTab, css, open_tab, wait }
import ../agent { open_chat, reasons, steps, wrap_up }

with test_tabs

fn last_said(tab: BrowserTab) -> Text { tab.texts(css("[data-speaker=customer]")).last() else "" }

fn ask(tab: BrowserTab, answer: Str) {
  tab.click("Copy question")
  wait(6s)
  expect last_said(tab) == answer
  tab.click("Use {answer}")
}

test "Maya answers, and then corrects her order number" {
  set_time_limit(120s)
  tab = open_tab("/")
  tab.click("Try a practice shift")
  expect reasons(tab) == [
    "Waiting on you for 0:26",
    "Promise due in 1:20",
    "Their turn for 0:10",
    "Waiting on you for 0:04",
  ]

  ask(tab, "linen jacket")
  expect tab.texts(css("[data-speaker=agent]")).last()
    == "I have order 48213 open. Which item is this about?"
  ask(tab, "Refund")
  tab.click("Mark as done")
  wait(6s)
  expect last_said(tab) == "Oh no, I mistyped the order number. It's 48231, sorry!"
  tab.click("Correct order number")
  tab.click("Use 48231")
  expect steps(tab, "reopened") == ["Item", "Email a return label"]
  tab.click("Ask again")
  expect tab.copied() == "I have order 48231 open. Which item is this about?"
  expect steps(tab, "awaiting") == ["Item"]
}

test "with two tabs open, a customer still answers once" {
  tab = open_tab("/")
  tab.click("Try a practice shift")
  other = open_tab("/")
  other.click("Chat with Priya")
  wait(30s)
  expect other.count(css("[data-speaker=customer]", text: "blue teapot")) == 1
  expect tab.texts(css("h1")) == ["Maya"] and reasons(tab) == reasons(other)
}

test "a real chat has no made-up customer, and outlasts the practice" {
  tab = open_tab("/")
  tab.click("Try a practice shift")
  expect tab.count(css(".messages")) == 1
  open_chat(tab, "Ola")
  expect tab.count(css(".messages")) == 0
  tab.click("End practice")
  expect tab.texts(css(".who strong")) == ["Ola"]
}

test "Undo doesn't bring a practice chat back as a real one" {
  tab = open_tab("/")
  tab.click("Try a practice shift")
  wrap_up(tab)
  tab.click("Undo")
  expect tab.texts(css("h1")) == ["Maya"] and tab.count(css(".messages")) == 1
  wrap_up(tab)
  tab.click("End practice")
  tab.click("Undo")
  expect tab.texts(css(".who strong")) == []
}
