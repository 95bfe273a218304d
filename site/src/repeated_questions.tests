// What Copy again does to the turn.
import random
import test_tabs { BrowserTab, css, open_tab, wait }
import ./agent { answer, assign, clocks, copy_step, correct, countdowns, enter, open_chat }
import ./agent { open_maya, open_step, promise_parcel, reasons }

with test_tabs

fn customer_writes(tab: BrowserTab) { tab.click(css(".chess-clock .agent")) }

test "the wait for a question that's repeated is the customer's, and doesn't begin twice" {
  set_time_limit(120s)
  (has_written, mine, hers, quiet) =
    each((true, "0:20", "4:20", "4:00"), (false, "0:10", "4:30", "4:30"))
  tab = open_tab("/")
  open_chat(tab, "Maya")
  tab.click("Return an item")
  wait(10s)
  tab.click("Copy question")
  wait(20s)
  if has_written { customer_writes(tab) }
  wait(10s)
  tab.click("Copy again")
  wait(4m)
  expect clocks(tab) == [mine, hers] and reasons(tab) == ["Quiet for {quiet}"]
}

test "copying again keeps no promise, and only a question hands over the turn" {
  set_time_limit(120s)
  tab = open_tab("/")
  promise_parcel(tab, "Ben", "51877")
  assign(tab, "Return an item")
  wait(10s)
  _ = copy_step(tab, "Email", "Copy question")
  wait(10s)
  customer_writes(tab)
  wait(10s)
  _ = copy_step(tab, "Promise to check back", "Copy again")
  expect tab.texts(css(".chess-clock [aria-pressed=true] span")) == ["Waiting on you"]
  expect open_step(tab) == "Promise to check back"
  wait(10s)
  tab.click(css(".step[data-stage=awaiting] button", text: "Copy again"))
  wait(20s)
  expect tab.texts(css(".chess-clock [aria-pressed=true] span")) == ["Waiting on Ben"]
  expect clocks(tab) == ["0:30", "0:30"]
  expect countdowns(tab) == ["Promise due in 1:00", "Trace a parcel"]
}

test "a wait that was begun by hand outlasts a repeated question, and its removal" {
  tab = open_tab("/")
  open_chat(tab, "Maya")
  tab.click("Return an item")
  wait(10s)
  tab.click("Copy question")
  wait(20s)
  tab.click(css(".chess-clock .customer"))
  for label in ["Copy again", "Remove: Return an item"] {
    wait(10s)
    tab.click(label)
  }

  wait(10s)
  expect reasons(tab) == ["Their turn for 0:30"] and clocks(tab) == ["0:10", "0:50"]
}

type Act = ask | write | wait_by_hand | correct_order

// Drawing a tab is slow, so this is one long run of acts, and not many short ones.
test "whichever button sends a question, and whatever came before, the wait for it isn't mine" {
  set_time_limit(120s)
  tab = open_tab("/")
  open_maya(tab)
  answer(tab, "Order number", "48231")
  enter(tab, "Email", "maya@example.com")
  var rng = random.new(1), buttons = Set<Text>()
  for turn in 0..60 {
    wait(1s)
    match Act.all[rng.below(Act.all.size)] {
      :write => customer_writes(tab)
      :wait_by_hand => tab.click(css(".chess-clock .customer"))
      :correct_order => correct(tab, "order number", "{50000 + turn}")
      :ask => {
        question = ["Item", "Address"][rng.below(2)]
        if open_step(tab) != question { tab.click("Step: {question}") }
        button = tab.texts(css("#open-step .buttons button:has(svg)"))[0]
        tab.click(css("#open-step button", text: button))
        buttons.add(button)
        mine = clocks(tab)[0]
        wait(5s)
        expect clocks(tab)[0] == mine
      }
    }
  }

  expect buttons == Set.of(["Copy question", "Ask again", "Copy again"])
}
