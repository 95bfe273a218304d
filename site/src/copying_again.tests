// What Copy again does to the turn, and to the answers that a step has used.
import test_tabs { BrowserTab, css, open_tab, wait }
import ./agent { answer, assign, clocks, copy_step, countdowns, open_chat, open_step, reasons }
import ./agent { trace_parcel }

with test_tabs

fn customer_writes(tab: BrowserTab) { tab.click(css(".chess-clock .agent")) }

test "the wait for a question that's repeated is the customer's, and doesn't begin twice" {
  set_time_limit(120s)
  (has_written, mine, hers, quiet) =
    each((true, "0:20", "4:20", "4:00"), (false, "0:10", "4:30", "4:30"))
  tab = open_tab("/")
  open_chat(tab, "Maya")
  tab.click("Return an item")
  wait(10s)
  tab.click("Copy question")
  wait(20s)
  if has_written { customer_writes(tab) }
  wait(10s)
  tab.click("Copy again")
  wait(4m)
  expect clocks(tab) == [mine, hers] and reasons(tab) == ["Quiet for {quiet}"]
}

test "copying again keeps no promise, and only a question hands over the turn" {
  set_time_limit(120s)
  tab = open_tab("/")
  trace_parcel(tab, "Ben")
  answer(tab, "Order number", "51877")
  answer(tab, "Address", "4 Mill Lane")
  tab.click("Copy reply")
  assign(tab, "Return an item")
  wait(10s)
  _ = copy_step(tab, "Email", "Copy question")
  wait(10s)
  customer_writes(tab)
  wait(10s)
  _ = copy_step(tab, "Promise to check back", "Copy again")
  expect tab.texts(css(".chess-clock [aria-pressed=true] span")) == ["Waiting on you"]
  expect open_step(tab) == "Promise to check back"
  wait(10s)
  tab.click(css(".step[data-stage=awaiting] button", text: "Copy again"))
  wait(20s)
  expect tab.texts(css(".chess-clock [aria-pressed=true] span")) == ["Waiting on Ben"]
  expect clocks(tab) == ["0:30", "0:30"]
  expect countdowns(tab) == ["Promise due in 1:00", "Trace a parcel"]
}
