// How long a customer's details are guarded.
import test_tabs { BrowserTab, css, open_tab }
import ./agent { answer, assign, correct, enter, open_chat, steps, trace_order, trace_parcel }
import ./agent { wrap_up }

with test_tabs

// Ben, whose order was 51877, is wrapped up, and Maya's chat is shown.
fn after_ben() -> BrowserTab {
  tab = open_tab("/")
  for name in ["Maya", "Ben"] { trace_parcel(tab, name) }
  answer(tab, "Order number", "51877")
  wrap_up(tab)
  tab
}

fn is_refused_as_bens(tab: BrowserTab) -> Bool {
  answer(tab, "Order number", "51877")
  steps(tab, "done") == []
    and tab.has_text(css(".problem"), "That's Ben's order number (wrapped up)")
}

fn wrap_up_another(tab: BrowserTab) {
  open_chat(tab, "Ola")
  wrap_up(tab)
}

fn saved_desk(tab: BrowserTab) -> Text { tab.stored(:local, "desk") else "" }

test "a detail is guarded until 20 more chats have been wrapped up, and is then erased" {
  set_time_limit(120s)
  tab = after_ben()
  expect is_refused_as_bens(tab)
  tab.reload()
  expect is_refused_as_bens(tab)
  for _ in 0..19 { wrap_up_another(tab) }
  expect is_refused_as_bens(tab) and saved_desk(tab).contains("51877")

  wrap_up_another(tab)
  expect not saved_desk(tab).contains("51877")
  answer(tab, "Order number", "51877")
  expect steps(tab, "done") == ["Order number"]
}

test "a new shift ends the guard, and erases what was kept" {
  set_time_limit(120s)
  tab = after_ben()
  expect is_refused_as_bens(tab)
  for label in ["Shift", "Start a new shift", "Clear", "Desk"] { tab.click(label) }
  expect not saved_desk(tab).contains("51877")
  answer(tab, "Order number", "51877")
  expect steps(tab, "done") == ["Order number"]
}

test "a practice chat that's wrapped up keeps nothing to guard, and says so" {
  tab = open_tab("/")
  tab.click("Try a practice shift")
  tab.click("Chat with Ben")
  wrap_up(tab)
  expect tab.is_visible("Wrapped up with Ben, and erased the answers.")
  trace_order(tab, "Ola", "51877")
  expect steps(tab, "done") == ["Order number"]
}

const ring = "Ring engraved SN-778899"

// Item was ticked after Maya's return began, so only her Report damage had the tick.
fn ring_with_no_ticked_procedure() -> BrowserTab {
  tab = open_tab("/")
  open_chat(tab, "Maya")
  tab.click("Return an item")
  tab.visit("/procedures/1")
  tab.click(css("li:nth-child(3) input[type=checkbox]"))
  for label in ["Save", "Change them all", "Desk"] { tab.click(label) }
  assign(tab, "Report damage")
  answer(tab, "Order number", "48231")
  enter(tab, "Item", ring)
  tab.click("Remove: Report damage")
  tab
}

fn with_locks(tab: BrowserTab) -> List<Text> { tab.texts(css(".known:has(.lock) dd")) }

fn ben_reports(tab: BrowserTab, item: Str) {
  open_chat(tab, "Ben")
  tab.click("Report damage")
  answer(tab, "Order number", "51877")
  answer(tab, "Item", item)
}

test "an answer stays guarded when the procedure that ticked it is removed" {
  set_time_limit(120s)
  tab = ring_with_no_ticked_procedure()
  expect with_locks(tab) == ["48231", ring]
  tab.reload()
  expect with_locks(tab) == ["48231", ring]
  ben_reports(tab, ring)
  expect tab.texts(css(".problem")) == ["That's Maya's item, so it wasn't saved."]

  tab.click("Chat with Maya")
  wrap_up(tab)
  answer(tab, "Item", ring)
  expect tab.has_text(css(".problem"), "That's Maya's item (wrapped up)")
  for label in ["Shift", "Start a new shift", "Clear", "Desk"] { tab.click(label) }
  answer(tab, "Item", ring)
  expect steps(tab, "done") == ["Order number", "Item"]
}

test "a correction passes the guard to the new value, though no procedure has the tick" {
  set_time_limit(120s)
  tab = ring_with_no_ticked_procedure()
  correct(tab, "item", "Ring engraved SN-112233")
  expect with_locks(tab) == ["48231", "Ring engraved SN-112233"]
  ben_reports(tab, "Ring engraved SN-112233")
  expect tab.texts(css(".problem")) == ["That's Maya's item, so it wasn't saved."]
  answer(tab, "Item", ring)
  expect steps(tab, "done") == ["Order number", "Item"]
}
