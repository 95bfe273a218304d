import test_tabs { css, open_tab, wait }
import ../agent { answer, assign, clocks, correct, open_chat, open_maya, reasons, up_next }

with test_tabs

test "the wait for an answer is never the agent's delay, even across a reload" {
  set_time_limit(120s)
  tab = open_tab("/")
  open_maya(tab)
  wait(12s)
  tab.click("Copy question")
  wait(50s)
  tab.reload()
  wait(50s)
  expect clocks(tab) == ["0:12", "1:40"]
  expect reasons(tab) == ["Their turn for 1:40"] and up_next(tab) == "Nobody is waiting on you."

  answer(tab, "Order number", "48213")
  wait(7s)
  expect clocks(tab) == ["0:19", "1:40"] and reasons(tab) == ["Waiting on you for 0:07"]
  for (at, party, seconds) in [(1, "agent", 12), (2, "customer", 100), (3, "agent", 7)] {
    style = tab.attribute(css(".timeline :nth-child({at})[data-party={party}]"), "style") else ""
    expect style.replace(";", "").replace(" ", "") == "flex-grow:{seconds}"
  }
}

test "the turn can be passed by hand, and a second press changes nothing" {
  tab = open_tab("/")
  open_chat(tab, "Maya")
  for side in ["customer", "customer", "agent", "agent", "customer"] {
    tab.click(css(".chess-clock .{side}"))
    wait(10s)
  }

  expect clocks(tab) == ["0:20", "0:30"]
  expect tab.texts(css(".chess-clock [aria-pressed=true] span")) == ["Waiting on Maya"]
}

test "a question that's reopened or removed is no longer waited for" {
  tab = open_tab("/")
  open_chat(tab, "Maya")
  tab.click("Report damage")
  answer(tab, "Order number", "48213")
  tab.click("Copy question")
  wait(20s)
  correct(tab, "order number", "48231")
  wait(5s)
  expect reasons(tab) == ["Waiting on you for 0:05"] and clocks(tab) == ["0:05", "0:20"]

  tab.click("It still stands")
  wait(30s)
  tab.click("Remove: Report damage")
  wait(7s)
  expect reasons(tab) == ["Waiting on you for 0:07"] and clocks(tab) == ["0:12", "0:50"]

  assign(tab, "Return an item")
  wait(10s)
  expect reasons(tab) == ["Their turn for 0:10"] and clocks(tab) == ["0:12", "1:00"]
}

test "a customer who writes while waiting keeps their place" {
  tab = open_tab("/")
  open_chat(tab, "Maya")
  tab.click("Copy greeting")
  tab.click("Return an item")
  wait(60s)
  open_chat(tab, "Ben")
  wait(30s)
  tab.click("Chat with Maya")
  expect up_next(tab) == "Maya Waiting on you for 1:30"
  tab.click(css(".chess-clock .agent"))
  expect up_next(tab) == "Maya Waiting on you for 1:30"
}
