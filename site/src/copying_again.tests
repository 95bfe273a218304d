// What Copy again does to the turn, and to the answers that a step has used.
import random
import test_tabs { BrowserTab, css, open_tab, wait }
import ./agent { answer, assign, change_bens_address, clocks, copy_step, correct, countdowns }
import ./agent { enter, open_chat, open_maya, open_step, promise_parcel, reasons, reword, steps }

with test_tabs

fn customer_writes(tab: BrowserTab) { tab.click(css(".chess-clock .agent")) }

test "the wait for a question that's repeated is the customer's, and doesn't begin twice" {
  set_time_limit(120s)
  (has_written, mine, hers, quiet) =
    each((true, "0:20", "4:20", "4:00"), (false, "0:10", "4:30", "4:30"))
  tab = open_tab("/")
  open_chat(tab, "Maya")
  tab.click("Return an item")
  wait(10s)
  tab.click("Copy question")
  wait(20s)
  if has_written { customer_writes(tab) }
  wait(10s)
  tab.click("Copy again")
  wait(4m)
  expect clocks(tab) == [mine, hers] and reasons(tab) == ["Quiet for {quiet}"]
}

test "copying again keeps no promise, and only a question hands over the turn" {
  set_time_limit(120s)
  tab = open_tab("/")
  promise_parcel(tab, "Ben", "51877")
  assign(tab, "Return an item")
  wait(10s)
  _ = copy_step(tab, "Email", "Copy question")
  wait(10s)
  customer_writes(tab)
  wait(10s)
  _ = copy_step(tab, "Promise to check back", "Copy again")
  expect tab.texts(css(".chess-clock [aria-pressed=true] span")) == ["Waiting on you"]
  expect open_step(tab) == "Promise to check back"
  wait(10s)
  tab.click(css(".step[data-stage=awaiting] button", text: "Copy again"))
  wait(20s)
  expect tab.texts(css(".chess-clock [aria-pressed=true] span")) == ["Waiting on Ben"]
  expect clocks(tab) == ["0:30", "0:30"]
  expect countdowns(tab) == ["Promise due in 1:00", "Trace a parcel"]
}

test "a wait that was begun by hand outlasts a repeated question, and its removal" {
  tab = open_tab("/")
  open_chat(tab, "Maya")
  tab.click("Return an item")
  wait(10s)
  tab.click("Copy question")
  wait(20s)
  tab.click(css(".chess-clock .customer"))
  for label in ["Copy again", "Remove: Return an item"] {
    wait(10s)
    tab.click(label)
  }

  wait(10s)
  expect reasons(tab) == ["Their turn for 0:30"] and clocks(tab) == ["0:10", "0:50"]
}

type Act = ask | write | wait_by_hand | correct_order

// Drawing a tab is slow, so this is one long run of acts, and not many short ones.
test "whichever button sends a question, and whatever came before, the wait for it isn't mine" {
  set_time_limit(120s)
  tab = open_tab("/")
  open_maya(tab)
  answer(tab, "Order number", "48231")
  enter(tab, "Email", "maya@example.com")
  var rng = random.new(1), buttons = Set<Text>()
  for turn in 0..60 {
    wait(1s)
    match Act.all[rng.below(Act.all.size)] {
      :write => customer_writes(tab)
      :wait_by_hand => tab.click(css(".chess-clock .customer"))
      :correct_order => correct(tab, "order number", "{50000 + turn}")
      :ask => {
        question = ["Item", "Address"][rng.below(2)]
        if open_step(tab) != question { tab.click("Step: {question}") }
        button = tab.texts(css("#open-step .buttons button:has(svg)"))[0]
        tab.click(css("#open-step button", text: button))
        buttons.add(button)
        mine = clocks(tab)[0]
        wait(5s)
        expect clocks(tab)[0] == mine
      }
    }
  }

  expect buttons == Set.of(["Copy question", "Ask again", "Copy again"])
}

const with_number = "Order [order number] now goes to [address]."

// Ben has been through all of Change an address, whose last step has been reworded since.
fn ben_reworded() -> BrowserTab {
  tab = open_tab("/")
  change_bens_address(tab, order: "51877")
  tab.click("Copy reply")
  reword(tab, "Change an address", 5, with_number)
  tab
}

test "a correction reopens a reply that was copied again in a new wording, and says why" {
  set_time_limit(120s)
  tab = ben_reworded()
  expect copy_step(tab, "Confirm the address", "Copy again")
    == "Order 51877 now goes to 4 Mill Lane."
  tab.reload()

  // Only the first wording had the name.
  correct(tab, "name", "Benjamin")
  expect steps(tab, "reopened") == ["Confirm the address"]
  correct(tab, "name", "Ben")
  correct(tab, "order number", "51900")
  expect steps(tab, "reopened") == ["Update the address", "Confirm the address"]
  tab.click("Mark as done")
  expect tab.texts(css(".why")) == ["The order number was 51877, and is now 51900."]
  tab.click("Copy reply")
  expect tab.copied() == "Order 51900 now goes to 4 Mill Lane."
}

test "a wording that was never copied adds no answer, even if its step is left to stand" {
  set_time_limit(120s)
  tab = ben_reworded()
  correct(tab, "order number", "51900")
  expect steps(tab, "reopened") == ["Update the address"]
  tab.click("Mark as done")
  correct(tab, "name", "Benjamin")
  tab.click("It still stands")
  correct(tab, "order number", "51877")
  expect steps(tab, "reopened") == ["Update the address"]
  correct(tab, "name", "Ben")
  expect steps(tab, "reopened") == ["Update the address", "Confirm the address"]
}

test "a question has used the wording that it was put in, and not the one that it's answered in" {
  set_time_limit(120s)
  tab = open_tab("/")
  open_chat(tab, "Maya")
  tab.click("Report damage")
  answer(tab, "Order number", "48213")
  tab.click("Copy question")
  reword(tab, "Report damage", 2, "Which item, [name]?")
  answer(tab, "Item", "kettle")
  correct(tab, "name", "Maia")
  expect steps(tab, "reopened").is_empty()
  correct(tab, "order number", "48231")
  expect steps(tab, "reopened") == ["Item"]
}
