// The agent may have the page open twice, and both tabs share one desk and one clipboard.
import test_tabs { BrowserTab, css, open_tab }
import ./agent { move_ben, open_chat }

with test_tabs

fn clipboard_note(tab: BrowserTab) -> Text { tab.texts(css(".notes footer")).join("") }

test "a tab says whose reply was copied last, even if that was in another tab" {
  first = open_tab("/")
  open_chat(first, "Maya")
  first.click("Copy greeting")
  second = open_tab("/")
  move_ben(second)
  second.click("Copy reply")
  warning = "The last reply you copied is Ben's. Don't paste it in this chat."
  expect clipboard_note(first) == warning
  first.reload()
  expect clipboard_note(first) == warning
}
