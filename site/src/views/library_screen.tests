import test_tabs { css, open_tab }
import ../agent { change_bens_address, open_chat, steps }

with test_tabs

test "a deleted procedure is no longer offered, but a chat that has it goes on" {
  tab = open_tab("/")
  change_bens_address(tab)
  tab.click(css("nav a", text: "Procedures"))
  expect tab.texts(css("article:last-child .name"))
    == ["Email", "Send a reset link", "Explain the link"]
  tab.click("Delete Change an address")
  tab.click(css("dialog button", text: "Delete"))
  tab.visit("/")
  expect steps(tab, "to_do") == ["Confirm the address"]
  open_chat(tab, "Ola")
  expect tab.texts(css(".tiles button"))
    == ["Return an item", "Trace a parcel", "Report damage", "Cancel an order", "Reset a password"]
}
