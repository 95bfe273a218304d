// How long a customer's details are guarded.
import test_tabs { BrowserTab, css, open_tab }
import ./agent { answer, open_chat, steps, trace_parcel, wrap_up }

with test_tabs

// Ben, whose order was 51877, is wrapped up, and Maya's chat is shown.
fn after_ben() -> BrowserTab {
  tab = open_tab("/")
  for name in ["Maya", "Ben"] { trace_parcel(tab, name) }
  answer(tab, "Order number", "51877")
  wrap_up(tab)
  tab
}

fn is_refused_as_bens(tab: BrowserTab) -> Bool {
  answer(tab, "Order number", "51877")
  steps(tab, "done") == []
    and tab.has_text(css(".problem"), "That's Ben's order number (wrapped up)")
}

fn wrap_up_another(tab: BrowserTab) {
  open_chat(tab, "Ola")
  wrap_up(tab)
}

fn saved_desk(tab: BrowserTab) -> Text { tab.stored(:local, "desk") else "" }

test "a detail is guarded until 20 more chats have been wrapped up, and is then erased" {
  set_time_limit(120s)
  tab = after_ben()
  expect is_refused_as_bens(tab)
  tab.reload()
  expect is_refused_as_bens(tab)
  for _ in 0..19 { wrap_up_another(tab) }
  expect is_refused_as_bens(tab) and saved_desk(tab).contains("51877")

  wrap_up_another(tab)
  expect not saved_desk(tab).contains("51877")
  answer(tab, "Order number", "51877")
  expect steps(tab, "done") == ["Order number"]
}

test "a new shift ends the guard, and erases what was kept" {
  set_time_limit(120s)
  tab = after_ben()
  expect is_refused_as_bens(tab)
  for label in ["Shift", "Start a new shift", "Clear", "Desk"] { tab.click(label) }
  expect not saved_desk(tab).contains("51877")
  answer(tab, "Order number", "51877")
  expect steps(tab, "done") == ["Order number"]
}

test "a practice chat that's wrapped up keeps nothing to guard, and says so" {
  tab = open_tab("/")
  tab.click("Try a practice shift")
  tab.click("Chat with Ben")
  wrap_up(tab)
  expect tab.is_visible("Wrapped up with Ben, and erased the answers.")
  trace_parcel(tab, "Ola")
  answer(tab, "Order number", "51877")
  expect steps(tab, "done") == ["Order number"]
}
