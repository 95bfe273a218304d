import test_tabs { css, open_tab, wait }
import ../agent { answer, assign, change_bens_address, clocks, countdowns, open_chat, open_maya }
import ../agent { promise, promise_parcel, steps, wrap_up }

with test_tabs

test "the shift adds up the chats that were wrapped up" {
  set_time_limit(120s)
  tab = open_tab("/")
  change_bens_address(tab)
  assign(tab, "Reset a password")
  promise(tab, "1 minute")
  wait(40s)
  for label in ["Copy reply", "Mark as done", "Copy reply", "Copy goodbye"] { tab.click(label) }
  wait(25s)
  tab.click("Wrap up with Ben")

  open_maya(tab)
  promise(tab, "1 minute")
  wait(70s)
  tab.click("Copy question")
  wait(9s)
  tab.click("Wrap up")
  expect tab.is_visible("You'd leave 17 steps open.")
  tab.click("Wrap up anyway")

  tab.click("Shift")
  expect tab.texts(css(".stats dd")) == ["2", "0:55", "1 of 2", "1"]
  expect tab.texts(css("tbody .time")) == ["1:10", "0:09", "0:40", "0:25"]
  expect tab.texts(css("tbody td:last-child")) == ["0 of 1", "1 of 1"]
  expect tab.has_text(css("tbody"), "Change an address, Reset a password")

  tab.click("Start a new shift")
  tab.click("Clear")
  expect tab.is_visible("Each chat that you wrap up will be listed here.")
}

test "wrapping up erases all but the guarded answers, says so, and Undo brings them back" {
  tab = open_tab("/")
  change_bens_address(tab)
  tab.click("Copy reply")
  assign(tab, "Report damage")
  answer(tab, "Item", "blue teapot")
  expect (tab.stored(:local, "desk") else "").contains("teapot")
  wrap_up(tab)
  expect not (tab.stored(:local, "desk") else "").contains("teapot")
  expect not tab.screen().contains("Mill Lane")
  expect tab.is_visible(
    "Wrapped up with Ben. Kept the order number, email and address for guarding only, and erased the other answers."
  )

  tab.click("Undo")
  expect steps(tab, "done").size == 6
  tab.click("Shift")
  expect tab.count(css(".stats")) == 0
}

test "an open promise is pointed out before wrapping up" {
  tab = open_tab("/")
  open_chat(tab, "Ola")
  promise(tab, "5 minutes")
  tab.click("Wrap up")
  expect tab.is_visible("You'd leave 1 promise open.")
  tab.press("escape")
  expect tab.texts(css("h1")) == ["Ola"]
}

test "a promise that's left open for an hour is late, and isn't counted as kept" {
  set_time_limit(120s)
  first = open_tab("/")
  promise_parcel(first, "Ben", "51877")

  // Drawing each second is slow, so the page is open only as the hour turns.
  first.close()
  wait(3590s)
  tab = open_tab("/")
  wait(110s)
  expect clocks(tab) == ["1:01:40", "0:00"]
  expect countdowns(tab) == ["Promise due 59:40 ago", "Trace a parcel · 59:40 late"]
  tab.click("Wrap up")
  expect tab.is_visible("You'd leave 5 steps and 1 promise open.")
  for label in ["Wrap up anyway", "Shift"] { tab.click(label) }
  expect tab.texts(css("tbody td:last-child")) == ["0 of 1"]
}

test "a double click wraps up one chat" {
  set_time_limit(120s)
  tab = open_tab("/")
  for name in ["Ola", "Ben"] { open_chat(tab, name) }
  tab.double_click("Wrap up")
  expect tab.texts(css("h1")) == ["Ola"]
}

test "wrapping up brings on the most pressing chat, and not the first" {
  tab = open_tab("/")
  open_chat(tab, "Maya")
  tab.click("Copy greeting")
  for name in ["Ola", "Ben"] { open_chat(tab, name) }
  tab.click("Wrap up")
  expect tab.texts(css("h1")) == ["Ola"]
}

test "practice chats are listed as practice, and count in no total" {
  set_time_limit(120s)
  tab = open_tab("/")
  tab.click("Try a practice shift")
  for _ in 0..4 { wrap_up(tab) }
  open_chat(tab, "Ola")
  tab.click("Trace a parcel")
  answer(tab, "Order number", "51877")
  expect steps(tab, "done") == ["Order number"]
  wait(29s)
  wrap_up(tab)

  tab.click("Shift")
  names = tab.texts(css("tbody tr > :first-child"))
  expect names.sorted()
    == ["Ben (practice)", "Maya (practice)", "Ola", "Priya (practice)", "Tomás (practice)"]
  expect tab.texts(css(".stats dd")) == ["1", "0:30", "None made", "0"]
}
