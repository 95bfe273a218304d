// What an agent does on the page, for the page tests to share.
import test_tabs { BrowserTab, css }

pub fn open_chat(tab: BrowserTab, name: Str) {
  tab.type("New customer's name", name)
  tab.click("Open chat")
}

pub fn reasons(tab: BrowserTab) -> List<Text> { tab.texts(css(".chat-card .reason")) }

pub fn up_next(tab: BrowserTab) -> Text { tab.texts(css(".up-next p")).join("") }
