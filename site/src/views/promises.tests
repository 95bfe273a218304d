import test_tabs { css, open_tab, wait }
import ../agent { answer, assign, change_bens_address, countdowns, open_chat, open_step, promise }
import ../agent { reasons, up_next }

with test_tabs

test "a promise counts down, and brings its chat up next as it falls due" {
  tab = open_tab("/")
  open_chat(tab, "Maya")
  promise(tab, "2 minutes")
  expect tab.copied() == "Let me look into that, Maya. I'll check back with you in 2 minutes."
  open_chat(tab, "Ben")
  wait(89s)
  expect up_next(tab) == "Ben Waiting on you for 1:29"
  wait(1s)
  expect up_next(tab) == "Maya Promise due in 0:30"
  expect tab.texts(css("h1")) == ["Ben"] and tab.texts(css(".who")) == ["Maya Next", "Ben"]

  tab.click("Go to Maya")
  expect tab.attribute(css(".reminder .left"), "stroke-dasharray") == "25 100"
  wait(38s)
  expect countdowns(tab) == ["Promise due 0:08 ago", "To check back · 0:08 late"]
  tab.click("Ask for 2 more minutes")
  expect countdowns(tab) == ["Promise due in 2:00", "To check back"]
  tab.click("I've checked back")
  expect countdowns(tab) == [] and up_next(tab) == "Ben Waiting on you for 2:08"
}

test "a promise that runs out while the customer is answering isn't late" {
  tab = open_tab("/")
  open_chat(tab, "Maya")
  promise(tab, "1 minute")
  tab.click(css(".chess-clock .customer"))
  wait(75s)
  expect countdowns(tab)
    == ["Promise due 0:15 ago", "To check back · not late, as you were waiting on Maya"]
  expect up_next(tab) == "Maya Promise due 0:15 ago"
}

test "a procedure's promise puts its steps first, and its next reply keeps it" {
  tab = open_tab("/")
  change_bens_address(tab)
  assign(tab, "Trace a parcel")
  tab.click("Step: Promise to check back")
  tab.click("Copy reply")
  expect open_step(tab) == "Tracking number"
  answer(tab, "Tracking number", "RM5501")
  tab.click("On its way")
  expect countdowns(tab) == ["Promise due in 2:00", "Trace a parcel"]
  tab.click("Copy reply")
  expect countdowns(tab) == [] and open_step(tab) == "Confirm the address"
}

test "a customer who has been quiet for three minutes gets a nudge" {
  tab = open_tab("/")
  open_chat(tab, "Maya")
  tab.click("Copy greeting")
  wait(3m)
  expect up_next(tab) == "Maya Quiet for 3:00"
  tab.click("Copy “still there?”")
  expect (tab.copied() else "").starts_with("Are you still there, Maya?")
  expect reasons(tab) == ["Their turn for 0:00"]
}
