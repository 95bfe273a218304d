import test_tabs { BrowserTab, css, open_tab }
import ../agent { answer, assign, change_bens_address, correct, open_chat, promise, reasons, steps }

with test_tabs

fn shown_chat(tab: BrowserTab) -> List<Text> { tab.texts(css(".chat header, .guide, .known")) }

// Ben and Zoe have what Ola has, so that a press which went astray would find something to change.
test "each control acts on the chat that's shown, and on no other" {
  set_time_limit(120s)
  tab = open_tab("/")
  change_bens_address(tab)
  promise(tab, "5 minutes")
  bens = shown_chat(tab)
  for name in ["Ola", "Zoe"] {
    open_chat(tab, name)
    tab.click("Change an address")
    promise(tab, "5 minutes")
  }

  zoes = shown_chat(tab)
  tab.click("Chat with Ola")
  tab.click("Ask for 2 more minutes")
  expect reasons(tab)[1] == "Promise due in 2:00"
  tab.click("I've checked back")
  expect reasons(tab)[1] == "Waiting on you for 0:00"
  tab.click(css(".chess-clock .customer"))
  expect reasons(tab)[1] == "Their turn for 0:00"
  tab.click(css(".chess-clock .agent"))
  expect reasons(tab)[1] == "Waiting on you for 0:00"
  tab.press("w")
  expect reasons(tab)[1] == "Their turn for 0:00"

  tab.click("I wrote it myself")
  expect steps(tab, "awaiting") == ["Order number"]
  answer(tab, "Order number", "7007")
  answer(tab, "Email", "ola@example.com")
  answer(tab, "Address", "9 Kiln Road")
  tab.click("Mark as done")
  tab.click("Copy reply")
  expect tab.copied() == "That's changed, Ola. From now on, we'll deliver to 9 Kiln Road."
  correct(tab, "address", "19 Kiln Road")
  tab.click("It still stands")
  expect steps(tab, "reopened") == ["Confirm the address"]
  assign(tab, "Reset a password")
  tab.click("Remove: Change an address")
  expect steps(tab, "to_do") == ["Send a reset link", "Explain the link"]

  tab.click("Chat with Ben")
  expect shown_chat(tab) == bens
  tab.click("Chat with Zoe")
  expect shown_chat(tab) == zoes
}
