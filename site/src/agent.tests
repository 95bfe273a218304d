// What an agent does on the page, for the page tests to share.
import test_tabs { BrowserTab, css, role, wait }

pub fn open_chat(tab: BrowserTab, name: Str) {
  tab.type("New customer's name", name)
  tab.click("Open chat")
}

pub fn reasons(tab: BrowserTab) -> List<Text> { tab.texts(css(".chat-card .reason")) }

pub fn up_next(tab: BrowserTab) -> Text { tab.texts(css(".up-next p")).join("") }

pub fn assign(tab: BrowserTab, title: Str) {
  tab.type("Add a procedure", title)
  tab.click(role(:option, title))
  tab.press("escape")
}

// `what` is "order" or "item".
pub fn add_for_another(tab: BrowserTab, what: Str, title: Str) {
  tab.click("Another {what}")
  tab.click(role(:menuitem, title))
}

// The customer in the brief, with a return, a new address and a missing parcel.
pub fn open_maya(tab: BrowserTab) {
  open_chat(tab, "Maya")
  for title in ["Return an item", "Change an address", "Trace a parcel"] { assign(tab, title) }
}

pub fn trace_parcel(tab: BrowserTab, name: Str) {
  open_chat(tab, name)
  tab.click("Trace a parcel")
}

pub fn steps(tab: BrowserTab, stage: Str) -> List<Text> {
  tab.texts(css(".step[data-stage={stage}] .title"))
}

pub fn answer(tab: BrowserTab, question: Str, text: Str) {
  tab.type(role(:field, question), text)
  tab.click("Save {question}")
}

pub fn open_step(tab: BrowserTab) -> Text { tab.texts(css("#open-step .title")).join("") }

// Takes Ben as far as the reply that confirms his new address.
pub fn move_ben(tab: BrowserTab) {
  open_chat(tab, "Ben")
  tab.click("Change an address")
  answer(tab, "Order number", "B-2002")
  answer(tab, "Email", "ben@example.com")
  answer(tab, "Address", "4 Mill Lane")
  tab.click("Mark as done")
}

pub fn correct(tab: BrowserTab, detail: Str, text: Str) {
  tab.click("Correct {detail}")
  answer(tab, "Corrected {detail}", text)
}

// The agent's delay, and then the customer's time.
pub fn clocks(tab: BrowserTab) -> List<Text> { tab.texts(css(".chess-clock time")) }

pub fn promise(tab: BrowserTab, length: Str) {
  tab.click(role(:button, "Promise"))
  tab.click("Copy “back in {length}”")
}

pub fn write_step(tab: BrowserTab, purpose: Str, number: Int, name: Str, wording: Str) {
  tab.click("Add a step")
  tab.click(role(:menuitem, purpose))
  tab.type("Name of step {number}", name)
  tab.type("Wording of step {number}", wording)
}

// Wraps up the chat that's shown, whatever is left open in it.
pub fn wrap_up(tab: BrowserTab) {
  wait(1s)  // Or this would be taken for the second half of a double click.
  tab.click("Wrap up")
  if tab.is_visible("Wrap up anyway") { tab.click("Wrap up anyway") }
}

pub fn progress(tab: BrowserTab) -> Text { tab.texts(css(".progress")).join("") }

// Each one's time, and then what it's for.
pub fn countdowns(tab: BrowserTab) -> List<Text> { tab.texts(css(".reminder p > *")) }

pub fn clipboard_note(tab: BrowserTab) -> Text { tab.texts(css(".notes footer")).join("") }

// Each step's title, and then its label.
pub fn labeled_steps(tab: BrowserTab, stage: Str) -> List<Text> {
  tab.texts(css(".step[data-stage={stage}] .name"))
}

pub fn copy_step(tab: BrowserTab, step: Str, button: Str) -> Text {
  tab.click("Step: {step}")
  tab.click(css("#open-step button", text: button))
  tab.copied() else ""
}

pub fn enter(tab: BrowserTab, question: Str, text: Str) {
  if not tab.is_visible(role(:field, question)) { tab.click("Step: {question}") }
  answer(tab, question, text)
}

// Edits a step of a saved procedure, and gives the chat that one in place of its own copy.
pub fn reword(tab: BrowserTab, title: Str, step: Int, wording: Str) {
  for label in ["Procedures", "Edit {title}"] { tab.click(label) }
  tab.type("Wording of step {step}", wording)
  for label in ["Save", "Desk", "Remove: {title}"] { tab.click(label) }
  assign(tab, title)
}

pub fn move_to(tab: BrowserTab, procedure: Str, place: Str) {
  tab.click("Move {procedure}")
  tab.click(role(:menuitem, place))
}
