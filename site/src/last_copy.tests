// What the note about the last copy says after a correction or a move.
import random
import test_tabs { BrowserTab, css, open_tab, wait }
import ./agent { answer, assign, clipboard_note, copy_step, correct, enter, maya_with_parcel }
import ./agent { move_to, open_chat, open_step, promise_parcel, reword, steps, trace_order }

with test_tabs

const warning = "The last reply you copied is out of date. Don't paste it."

fn promised(name: Str, order: Str) -> Text {
  "Copied for {name}: Let me ask the carrier about order {order}. I'll check back with you in 2 minutes."
}

test "a reply is out of date while a move, in any tab, leaves it with no number or another" {
  set_time_limit(120s)
  is_other_tab = each(false, true)
  tab = open_tab("/")
  promise_parcel(tab, "Ben", "51877")
  mover = if is_other_tab { open_tab("/") } else { tab }
  move_to(mover, "Trace a parcel", "A new order")
  expect clipboard_note(tab) == warning
  enter(mover, "Order number · Order 2", "51900")
  expect clipboard_note(tab) == warning
  move_to(mover, "Trace a parcel · 51900", "51877")
  expect clipboard_note(tab) == promised("Ben", "51877")
}

test "a reply that a correction rules out is out of date, even once it's taken back" {
  set_time_limit(120s)
  tab = open_tab("/")
  open_chat(tab, "Ben")
  tab.click("Cancel an order")
  answer(tab, "Order number", "51877")
  answer(tab, "Email", "ben@example.com")
  for label in ["Copy reply", "Not yet sent", "Mark as done", "Copy reply"] { tab.click(label) }
  note = clipboard_note(tab)
  expect note.starts_with("Copied for Ben: Order 51877 is canceled")
  for label in ["Correct packing status", "Already sent"] { tab.click(label) }
  expect clipboard_note(tab) == warning
  for step in ["Confirm it's canceled", "Cancel the order"] {
    _ = copy_step(tab, step, "I've taken it back")
  }

  expect steps(tab, "obsolete").is_empty() and clipboard_note(tab) == warning
  for label in ["Correct packing status", "Not yet sent"] { tab.click(label) }
  expect clipboard_note(tab) == note
}

test "a reply that's still right isn't out of date when its doubled order goes" {
  set_time_limit(120s)
  is_moved = each(true, false)
  tab = maya_with_parcel("48231")
  enter(tab, "Address", "4 Mill Lane")
  _ = copy_step(tab, "Promise to check back · 48231 (Order 2)", "Copy reply")
  if is_moved {
    move_to(tab, "Trace a parcel · 48231 (Order 2)", "48231 (Order 1)")
    expect steps(tab, "done").has("Promise to check back")
  } else {
    tab.click("Remove: Trace a parcel · 48231 (Order 2)")
  }

  expect clipboard_note(tab) == promised("Maya", "48231")
  correct(tab, "order number", "48213")
  expect clipboard_note(tab) == warning
}

test "a question is out of date while a move has it off the list, and not if it's shared" {
  set_time_limit(120s)
  tab = open_tab("/")
  open_chat(tab, "Maya")
  tab.click("Report damage")
  answer(tab, "Order number", "48231")
  tab.click("Copy question")
  note = "Copied for Maya: I have order 48231 open. Which item is this about?"
  move_to(tab, "Report damage", "A new order")
  expect clipboard_note(tab) == warning
  assign(tab, "Return an item · 48231")
  expect clipboard_note(tab) == note
  move_to(tab, "Report damage · Order 2", "48231")
  move_to(tab, "Report damage", "A new order")
  expect clipboard_note(tab) == note
}

test "a removal or a new wording brings no warning, and a later move still does" {
  set_time_limit(120s)
  tab = open_tab("/")
  promise_parcel(tab, "Ben", "51877")
  reword(tab, "Trace a parcel", 3, "I'll be back in [wait].")
  correct(tab, "address", "9 Kiln Road")
  expect clipboard_note(tab) == promised("Ben", "51877")
  move_to(tab, "Trace a parcel", "A new order")
  expect clipboard_note(tab) == warning
}

test "a reply that has since turned out to have another customer's detail isn't to be pasted" {
  set_time_limit(120s)
  tab = open_tab("/")
  open_chat(tab, "Maya")
  tab.click("Report damage")
  answer(tab, "Order number", "48231")
  answer(tab, "Item", "Lego set 10281")
  tab.click("Copy question")
  trace_order(tab, "Ben", "10281")
  tab.click("Chat with Maya")
  expect clipboard_note(tab) == warning
}

test "a greeting is out of date while the name in it is another" {
  tab = open_tab("/")
  open_chat(tab, "Maia")
  tab.click("Copy greeting")
  correct(tab, "name", "Maya")
  expect clipboard_note(tab) == warning
  correct(tab, "name", "Maia")
  expect clipboard_note(tab)
    == "Copied for Maia: Hi Maia, thanks for getting in touch. What can I do for you today?"
}

fn toggle(tab: BrowserTab, step: Str) {
  wait(1s)
  tab.click(css(".step .title", text: step))
}

// What the step would copy as now, with any empty blank's name. There's none if it's ruled out.
fn reading(tab: BrowserTab, step: Text) -> Text? {
  if not tab.texts(css(".step .title")).has(step) { return none }
  toggle(tab, step)
  text = copy tab.texts(css("#open-step .wording")).first()
  toggle(tab, step)
  text
}

// Gives the open question one of two answers, so that orders often have the same.
fn answer_open(tab: BrowserTab, pick: Int) {
  if open_step(tab) == "Order number" {
    tab.type(css("#answer"), ["51877", "51900"][pick])
    tab.press_in(css("#answer"), "enter")
  } else {
    tab.click(css(".choices button:nth-child({pick + 1})"))
  }
}

type Act = work | move | correct_number | correct_status

// Drawing a tab is slow, so this is one long run of acts, and not many short ones.
test "the note warns exactly while the step that was copied no longer reads the same" {
  set_time_limit(240s)
  tab = open_tab("/")
  open_chat(tab, "Ben")
  tab.click("Cancel an order")
  answer(tab, "Order number", "51877")
  answer(tab, "Email", "ben@example.com")
  var rng = random.new(1), copied: (Text, Text)? = none, warnings = Set<Bool>()
  for _ in 0..50 {
    wait(1s)
    (act, pick) = (Act.all[rng.below(Act.all.size)], rng.below(2))
    match act {
      :work => for _ in 0..3 {
        wait(1s)
        step = open_step(tab)
        if ["Order number", "Packing status"].has(step) {
          answer_open(tab, pick)
        } else if tab.texts(css("#open-step button.primary")) is [button] {
          tab.click(css("#open-step button.primary"))
          if button == "Copy reply" { copied = (step, tab.copied() else "") }
        }
      }
      :move => {
        tab.click(css("#move-0"))
        tab.click(
          css("[role=menuitem]:nth-child({min(pick + 1, tab.count(css("[role=menuitem]")))})")
        )
      }
      :correct_number | :correct_status => {
        toggle(tab, if act == :correct_number { "Order number" } else { "Packing status" })
        answer_open(tab, pick)
      }
    }

    (step, text) = copied else continue
    is_right = reading(tab, step) == text
    expect clipboard_note(tab) == if is_right { "Copied for Ben: {text}" } else { warning }
    warnings.add(not is_right)
  }

  expect warnings.size == 2
}
