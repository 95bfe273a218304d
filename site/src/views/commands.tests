import test_tabs { css, open_tab, role, wait }
import ../agent { assign, change_bens_address, clocks, open_chat, open_maya, reasons, steps }

with test_tabs

test "a chat can be worked from the keyboard" {
  tab = open_tab("/")
  open_chat(tab, "Ben")
  open_chat(tab, "Ola")
  tab.press("control+k")
  tab.type(css("dialog input"), "password")
  tab.press("enter")
  tab.press("c")
  expect steps(tab, "awaiting") == ["Email"]
  tab.press("n")
  expect tab.texts(css("h1")) == ["Ben"]
  wait(1s)
  tab.press("p")
  expect reasons(tab) == ["Promise due in 2:00", "Their turn for 0:01"]

  wait(1s)
  for key in ["2", "a", "n", "1", "c", "enter", "d", "c"] { tab.press(key) }
  expect (tab.copied() else "").starts_with("I've sent a link to n1c, Ola.")
}

test "a key that's struck twice or held does one step" {
  tab = open_tab("/")
  change_bens_address(tab)
  tab.click("Copy reply")
  assign(tab, "Trace a parcel")
  assign(tab, "Cancel an order")
  tab.click("Remove: Change an address")
  assign(tab, "Return an item")
  tab.click("Step: Item")
  tab.press("c")
  tab.key_down("c")
  wait(1s)
  tab.key_repeat("c")
  tab.key_up("c")
  expect steps(tab, "awaiting") == ["Item"] and tab.count(css(".reminder")) == 0
  tab.press("c")
  expect tab.count(css(".reminder")) == 1
}

test "Escape leaves a field, and the help lists what works now" {
  tab = open_tab("/")
  open_maya(tab)
  tab.press_in(role(:field, "Order number"), "escape")
  tab.press("w")
  expect reasons(tab) == ["Their turn for 0:00"]
  tab.press("?")
  expect tab.is_visible("Enter the answer") and not tab.is_visible("Mark the step as done")
}

test "C and R pass the turn back and forth, and O goes to the new customer's name" {
  tab = open_tab("/")
  open_chat(tab, "Maya")
  tab.click("Return an item")
  wait(10s)
  tab.press("c")
  wait(20s)
  tab.press("r")
  wait(15s)
  expect reasons(tab) == ["Waiting on you for 0:15"] and clocks(tab) == ["0:25", "0:20"]
  tab.press("o")
  expect tab.is_focused("New customer's name")
}
