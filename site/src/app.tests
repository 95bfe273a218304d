import test_tabs { css, open_tab, wait }
import ./agent { open_chat, reasons, up_next }

with test_tabs

test "the customer who has waited longest is next, after a reload too" {
  tab = open_tab("/")
  open_chat(tab, " Maya ")
  wait(20s)
  open_chat(tab, "Ben")
  wait(45s)
  tab.reload()
  expect tab.texts(css("h1")) == ["Ben"]
  expect reasons(tab) == ["Waiting on you for 1:05", "Waiting on you for 0:45"]
  expect up_next(tab) == "Maya Waiting on you for 1:05"
  expect tab.title() == "Maya · Waiting on you for 1:05"

  tab.click("Go to Maya")
  expect tab.texts(css("h1")) == ["Maya"]
  tab.click("Then Ben")
  expect tab.texts(css("h1")) == ["Ben"]
}

test "a chat needs a name" {
  tab = open_tab("/")
  open_chat(tab, "  ")
  expect reasons(tab) == [] and tab.is_focused("New customer's name")
}

test "an address that isn't a screen leads back to the desk" {
  tab = open_tab("/nowhere")
  tab.click("Back to the desk")
  expect tab.is_visible("Open chat")
}

test "every screen fits a phone, and the strip of chats stays in sight" {
  set_time_limit(120s)
  tab = open_tab("/")
  tab.resize(360, 740)
  expect not tab.overflows_horizontally(css(".screen"))
  tab.click("Try a practice shift")
  tab.click("Step: Send it again")
  expect 0.0 < tab.bounding_box("Chat with Maya").y < 200.0
  for address in ["/", "/procedures", "/procedures/3", "/shift"] {
    tab.visit(address)
    expect not tab.overflows_horizontally(css(".screen"))
    expect not tab.overflows_horizontally(css("html"))
  }
}
