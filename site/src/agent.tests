// What an agent does on the page, and then the chats that several page tests begin with.
import test_tabs { BrowserTab, css, open_tab, role, wait }

pub fn open_chat(tab: BrowserTab, name: Str) {
  tab.type("New customer's name", name)
  tab.click("Open chat")
}

pub fn reasons(tab: BrowserTab) -> List<Text> { tab.texts(css(".chat-card .reason")) }

pub fn up_next(tab: BrowserTab) -> Text { tab.texts(css(".up-next p")).join("") }

pub fn assign(tab: BrowserTab, title: Str) {
  tab.type("Add a procedure", title)
  tab.click(role(:option, title))
  tab.press("escape")
}

// `what` is "order" or "item".
pub fn add_for_another(tab: BrowserTab, what: Str, title: Str) {
  tab.click("Another {what}")
  tab.click(role(:menuitem, title))
}

pub fn steps(tab: BrowserTab, stage: Str) -> List<Text> {
  tab.texts(css(".step[data-stage={stage}] .title"))
}

pub fn answer(tab: BrowserTab, question: Str, text: Str) {
  tab.type(role(:field, question), text)
  tab.click("Save {question}")
}

pub fn open_step(tab: BrowserTab) -> Text { tab.texts(css("#open-step .title")).join("") }

pub fn correct(tab: BrowserTab, detail: Str, text: Str) {
  tab.click("Correct {detail}")
  answer(tab, "Corrected {detail}", text)
}

// The agent's delay, and then the customer's time.
pub fn clocks(tab: BrowserTab) -> List<Text> { tab.texts(css(".chess-clock time")) }

pub fn promise(tab: BrowserTab, length: Str) {
  tab.click(role(:button, "Promise"))
  tab.click("Copy “back in {length}”")
}

pub fn write_step(tab: BrowserTab, purpose: Str, number: Int, name: Str, wording: Str) {
  tab.click("Add a step")
  tab.click(role(:menuitem, purpose))
  tab.type("Name of step {number}", name)
  tab.type("Wording of step {number}", wording)
}

// Wraps up the chat that's shown, whatever is left open in it.
pub fn wrap_up(tab: BrowserTab) {
  wait(1s)  // Or this would be taken for the second half of a double click.
  tab.click("Wrap up")
  if tab.is_visible("Wrap up anyway") { tab.click("Wrap up anyway") }
}

pub fn progress(tab: BrowserTab) -> Text { tab.texts(css(".progress")).join("") }

// Each one's time, and then what it's for.
pub fn countdowns(tab: BrowserTab) -> List<Text> { tab.texts(css(".reminder p > *")) }

pub fn clipboard_note(tab: BrowserTab) -> Text { tab.texts(css(".notes footer")).join("") }

// Each step's title, and then its label.
pub fn labeled_steps(tab: BrowserTab, stage: Str) -> List<Text> {
  tab.texts(css(".step[data-stage={stage}] .name"))
}

pub fn copy_step(tab: BrowserTab, step: Str, button: Str) -> Text {
  tab.click("Step: {step}")
  tab.click(css("#open-step button", text: button))
  tab.copied() else ""
}

pub fn enter(tab: BrowserTab, question: Str, text: Str) {
  if not tab.is_visible(role(:field, question)) { tab.click("Step: {question}") }
  answer(tab, question, text)
}

// Edits a step of a saved procedure, and gives the chat that one in place of its own copy.
pub fn reword(tab: BrowserTab, title: Str, step: Int, wording: Str) {
  for label in ["Procedures", "Edit {title}"] { tab.click(label) }
  tab.type("Wording of step {step}", wording)
  for label in ["Save", "Desk", "Remove: {title}"] { tab.click(label) }
  assign(tab, title)
}

pub fn move_to(tab: BrowserTab, procedure: Str, place: Str) {
  tab.click("Move {procedure}")
  tab.click(role(:menuitem, place))
}

// The customer in the brief, with a return, a new address and a missing parcel.
pub fn open_maya(tab: BrowserTab) {
  open_chat(tab, "Maya")
  for title in ["Return an item", "Change an address", "Trace a parcel"] { assign(tab, title) }
}

pub fn trace_parcel(tab: BrowserTab, name: Str) {
  open_chat(tab, name)
  tab.click("Trace a parcel")
}

pub fn trace_order(tab: BrowserTab, name: Str, number: Str) {
  trace_parcel(tab, name)
  answer(tab, "Order number", number)
}

// Takes Trace a parcel as far as copying its promise, which is for two minutes.
pub fn promise_parcel(tab: BrowserTab, name: Str, number: Str) {
  trace_order(tab, name, number)
  answer(tab, "Address", "4 Mill Lane")
  tab.click("Copy reply")
}

pub fn trace_bens_two_parcels(tab: BrowserTab) {
  trace_order(tab, "Ben", "51877")
  add_for_another(tab, "order", "Trace a parcel")
  enter(tab, "Order number · Order 2", "51900")
}

// Takes Ben as far as the reply that confirms his new address.
pub fn change_bens_address(tab: BrowserTab, order: Str = "B-2002") {
  open_chat(tab, "Ben")
  tab.click("Change an address")
  answer(tab, "Order number", order)
  answer(tab, "Email", "ben@example.com")
  answer(tab, "Address", "4 Mill Lane")
  tab.click("Mark as done")
}

pub fn maya_returning() -> BrowserTab {
  tab = open_tab("/")
  open_chat(tab, "Maya")
  tab.click("Return an item")
  answer(tab, "Order number", "48231")
  tab
}

// She also has a parcel to trace, for a second order. That's a doubled one if its number is 48231.
pub fn maya_with_parcel(number: Str) -> BrowserTab {
  tab = maya_returning()
  add_for_another(tab, "order", "Trace a parcel")
  enter(tab, "Order number · Order 2", number)
  tab
}
