// What the page says when a customer answers one of two questions.
import test_tabs { BrowserTab, css, open_tab, wait }
import ../agent { answer, assign, clocks, correct, open_chat, open_maya, promise, reasons, up_next }
import ../agent { write_step }

with test_tabs

// Copies the open step's question, and then that of the step called `second`.
fn ask_both(tab: BrowserTab, second: Str) {
  tab.click("Copy question")
  tab.click("Step: {second}")
  tab.click("Copy question")
}

// Item and Address are both out.
fn ask_maya() -> BrowserTab {
  tab = open_tab("/")
  open_maya(tab)
  answer(tab, "Order number", "48213")
  answer(tab, "Email", "maya@example.com")
  ask_both(tab, "Address")
  tab
}

// Email and Message are both out. Message is from a procedure of the agent's own.
fn ask_ola(has_task: Bool) -> BrowserTab {
  tab = open_tab("/procedures")
  tab.click("New procedure")
  tab.type("Title", "Gift note")
  write_step(tab, "Ask the customer something", 1, "Message", "What should the note say?")
  if has_task {
    write_step(tab, "Do something in the store", 2, "Print it", "Print [message].")
  }

  tab.click("Save")
  tab.click("Desk")
  open_chat(tab, "Ola")
  for title in ["Reset a password", "Gift note"] { assign(tab, title) }
  ask_both(tab, "Message")
  tab
}

test "a customer who answers one of two questions is waiting, and not quiet" {
  set_time_limit(120s)
  tab = ask_maya()
  wait(170s)
  answer(tab, "Item", "linen jacket")
  wait(10s)
  expect up_next(tab) == "Maya Waiting on you for 0:10" and clocks(tab) == ["0:10", "2:50"]
  expect not tab.screen().lower_ascii().contains("quiet")

  tab.reload()
  expect up_next(tab) == "Maya Waiting on you for 0:10" and clocks(tab) == ["0:10", "2:50"]
}

test "entering an answer keeps the wait that a press began, until a reply is sent" {
  set_time_limit(120s)
  tab = ask_maya()
  wait(20s)
  tab.click(css(".chess-clock .agent"))
  wait(2s)
  answer(tab, "Item", "linen jacket")
  wait(10s)
  expect reasons(tab) == ["Waiting on you for 0:12"] and clocks(tab) == ["0:12", "0:20"]
  tab.click("Copy question")
  wait(60s)
  expect reasons(tab) == ["Their turn for 1:00"] and clocks(tab) == ["0:12", "1:20"]
}

test "a task doesn't hand the turn back while there's more to do, and a reply does" {
  set_time_limit(120s)
  tab = ask_maya()
  wait(20s)
  answer(tab, "Address", "27 Larch Avenue")
  wait(10s)
  tab.click("Step: Update the address")
  tab.click("Mark as done")
  wait(10s)
  tab.click("Step: Confirm the address")
  tab.click("Copy reply")
  wait(60s)
  expect reasons(tab) == ["Their turn for 1:00"] and clocks(tab) == ["0:20", "1:20"]
}

test "a customer who has answered is ranked with the others who are waiting" {
  set_time_limit(120s)
  tab = ask_maya()
  wait(20s)
  answer(tab, "Item", "linen jacket")
  wait(10s)
  open_chat(tab, "Ben")
  wait(30s)
  expect up_next(tab) == "Maya Waiting on you for 0:40"
  expect reasons(tab) == ["Waiting on you for 0:40", "Waiting on you for 0:30"]
}

test "a customer who answers during a promise is owed a reply, and the countdown goes on" {
  set_time_limit(120s)
  tab = ask_maya()
  promise(tab, "5 minutes")
  wait(60s)
  answer(tab, "Item", "linen jacket")
  wait(10s)
  expect up_next(tab) == "Maya Waiting on you for 0:10"
  expect tab.texts(css(".reminder strong")) == ["Promise due in 3:50"]
}

test "a correction isn't the customer writing" {
  set_time_limit(120s)
  tab = ask_maya()
  wait(20s)
  correct(tab, "name", "Maia")
  wait(10s)
  expect reasons(tab) == ["Their turn for 0:30"] and clocks(tab) == ["0:00", "0:30"]
}

test "an answer that leaves nothing to do begins the customer's wait afresh" {
  set_time_limit(120s)
  tab = ask_ola(false)
  wait(170s)
  answer(tab, "Message", "Happy birthday")
  wait(10s)
  expect reasons(tab) == ["Their turn for 0:10"] and clocks(tab) == ["0:00", "3:00"]
  wait(169s)
  expect reasons(tab) == ["Their turn for 2:59"]
  wait(1s)
  expect reasons(tab) == ["Quiet for 3:00"]
}

test "the turn goes back to the customer with the last step that can be done" {
  set_time_limit(120s)
  tab = ask_ola(true)
  wait(20s)
  answer(tab, "Message", "Happy birthday")
  wait(10s)
  tab.click("Step: Print it")
  tab.click("Mark as done")
  wait(30s)
  expect reasons(tab) == ["Their turn for 0:30"] and clocks(tab) == ["0:10", "0:50"]
}

test "an answer counts even if a correction reopened its question while it was out" {
  set_time_limit(120s)
  tab = ask_maya()
  wait(20s)
  correct(tab, "order number", "48231")
  wait(150s)
  answer(tab, "Item", "linen jacket")
  wait(10s)
  expect up_next(tab) == "Maya Waiting on you for 0:10" and clocks(tab) == ["0:10", "2:50"]
}

test "an answer that wasn't asked for leaves the turn alone, but its customer isn't quiet" {
  set_time_limit(120s)
  tab = open_tab("/")
  open_maya(tab)
  tab.click("Copy question")
  wait(170s)
  tab.click("Step: Email")
  answer(tab, "Email", "maya@example.com")
  wait(10s)
  expect reasons(tab) == ["Their turn for 3:00"] and clocks(tab) == ["0:00", "3:00"]
  wait(169s)
  expect not tab.screen().lower_ascii().contains("quiet")
  wait(1s)
  expect reasons(tab) == ["Quiet for 3:00"] and tab.is_visible("Maya has gone quiet.")
}
