// The agent may have the page open twice, and both tabs share one desk and one clipboard.
import random
import test_tabs { BrowserTab, css, open_tab, role, wait }
import ./agent { add_for_another, answer, change_bens_address, clipboard_note, move_to, open_chat }
import ./agent { promise, trace_parcel }

with test_tabs

test "a tab says whose reply was copied last, even if that was in another tab" {
  first = open_tab("/")
  open_chat(first, "Maya")
  first.click("Copy greeting")
  second = open_tab("/")
  change_bens_address(second)
  second.click("Copy reply")
  warning = "The last reply you copied is Ben's. Don't paste it in this chat."
  expect clipboard_note(first) == warning
  first.reload()
  expect clipboard_note(first) == warning
}

type CopyMove = show_maya | show_ben | greet | hold | reload

// Opening tabs is slow, so this draws one long run of moves, and not many short ones.
test "what each tab says of the clipboard is true" {
  set_time_limit(120s)
  tabs = [open_tab("/"), open_tab("/")]
  for name in ["Maya", "Ben"] { open_chat(tabs[0], name) }
  var rng = random.new(1), owner: Text? = none
  for _ in 0..80 {
    (tab, move) = (tabs[rng.below(2)], CopyMove.all[rng.below(CopyMove.all.size)])
    wait(1s)
    match move {
      :show_maya => tab.click("Chat with Maya")
      :show_ben => tab.click("Chat with Ben")
      :greet => tab.click("Copy greeting")
      :hold => promise(tab, "5 minutes")
      :reload => tab.reload()
    }

    if move is :greet | :hold { owner = tab.texts(css("h1"))[0] }
    name = owner else continue
    for reader in tabs {
      note = clipboard_note(reader)
      if reader.texts(css("h1")) != [name] {
        expect note == "The last reply you copied is {name}'s. Don't paste it in this chat."
      } else if note.starts_with("Copied for") {
        expect note == "Copied for {name}: {reader.copied() else ""}"
      } else {
        expect note == "The last reply you copied is {name}'s."
      }
    }
  }
}

fn saved_procedures(tab: BrowserTab) -> Text { tab.stored(:local, "procedures") else "" }

test "saving an old draft asks before it replaces what another tab has saved" {
  set_time_limit(120s)
  first = open_tab("/procedures/6")
  first.type("Wording of step 1", "Which email?")
  second = open_tab("/procedures/6")
  second.type("Wording of step 3", "Look out for the link.")
  second.click("Save")
  first.click("Save")
  expect saved_procedures(first).contains("Look out for the link.")

  first.press("escape")
  expect first.value("Wording of step 1") == "Which email?"
  first.click("Save")
  first.click("Replace")
  expect saved_procedures(first).contains("Which email?")
}

type EditMove = write | save | discard

test "no saved wording is lost without a question, and none is asked needlessly" {
  set_time_limit(120s)
  tabs = [open_tab("/procedures/6"), open_tab("/procedures/6")]
  var rng = random.new(1)

  // Each tab writes in a step of its own. These are the wordings that are saved, and those that
  // each draft began with and has now.
  var saved: [Text; 2] = ["", ""], drafts: List<([Text; 2], Text)?> = [none, none]
  for turn in 0..40 {
    side = rng.below(2)
    tab = tabs[side]
    match EditMove.all[rng.below(EditMove.all.size)] {
      :write => {
        tab.type("Wording of step {side + 1}", "Wording {turn}.")
        drafts[side] = (drafts[side]?.0 else saved, "Wording {turn}.")
      }
      :save => {
        tab.click("Save")
        draft = drafts[side].take()
        expect tab.is_visible("Replace") == (draft is some((began, _)) and began != saved)
        if tab.is_visible("Replace") { tab.click("Replace") }
        if draft is some((began, wording)) {
          saved = began
          saved[side] = wording
        }
      }
      :discard => {
        tab.click("Discard changes")
        drafts[side] = none
      }
    }

    expect saved.all(wording => saved_procedures(tab).contains(wording))
    tab.visit("/procedures/6")
  }
}

test "a tab stays on its chat when another tab brings back an older one" {
  first = open_tab("/")
  for name in ["Maya", "Ben"] { open_chat(first, name) }
  first.click("Chat with Maya")
  first.click("Wrap up")
  second = open_tab("/")
  expect second.texts(css("h1")) == ["Ben"]
  first.click("Undo")
  expect first.texts(css("h1")) == ["Maya"] and second.texts(css("h1")) == ["Ben"]
}

type DeskMove = open | show_first | wrap_up | wrap_up_and_undo | reload

test "whatever one tab does, the other leaves its chat only if that's wrapped up" {
  set_time_limit(120s)
  tabs = [open_tab("/"), open_tab("/")]
  var rng = random.new(1)
  for turn in 0..50 {
    side = rng.below(2)
    (tab, other) = (tabs[side], tabs[1 - side])
    wait(30s)
    names = tab.texts(css(".who strong"))
    move = if names.size < 2 { :open } else { DeskMove.all[rng.below(DeskMove.all.size)] }
    expect_to_stay(other, () => match move {
      :open => open_chat(tab, "Customer {turn}")
      :show_first => tab.click("Chat with {names[0]}")
      :wrap_up | :wrap_up_and_undo => tab.click("Wrap up")
      :reload => tab.reload()
    })

    if move == :wrap_up_and_undo { expect_to_stay(other, () => tab.click("Undo")) }
  }
}

fn expect_to_stay(tab: BrowserTab, meanwhile: fn()) {
  shown = tab.texts(css("h1"))[0]
  meanwhile()
  if tab.texts(css(".who strong")).has(shown) { expect tab.texts(css("h1")) == [shown] }
}

test "a tab that hasn't heard of another order neither replaces it nor answers for it" {
  set_time_limit(120s)
  tab = open_tab("/")
  trace_parcel(tab, "Ben")
  add_for_another(tab, "order", "Return an item")
  seen = tab.stored(:local, "desk")

  // The other tab removes the first order, so that the second is now called Order 1.
  tab.click("Remove: Trace a parcel · Order 1")
  add_for_another(tab, "order", "Report damage")
  unseen = tab.stored(:local, "desk")
  tab.store(:local, "desk", seen)
  tab.store(:local, "desk", unseen, is_heard: false)
  answer(tab, "Order number · Order 1", "51877")
  expect tab.texts(css(".known dd")) == ["Ben"]

  tab.store(:local, "desk", seen)
  tab.store(:local, "desk", unseen, is_heard: false)
  add_for_another(tab, "order", "Cancel an order")
  expect tab.texts(css(".picker .swatch"))
    == ["Return an item · Order 1", "Report damage · Order 2", "Cancel an order · Order 3"]
}

test "two tabs that move procedures at once never put two copies in one place" {
  set_time_limit(120s)
  tab = open_tab("/")
  trace_parcel(tab, "Ben")
  for title in ["Trace a parcel", "Cancel an order"] { add_for_another(tab, "order", title) }
  seen = tab.stored(:local, "desk")

  // An open menu follows the other tab's move.
  tab.click("Move Trace a parcel · Order 1")
  expect tab.texts(role(:menuitem)) == ["Order 3", "A new order"]
  move_to(open_tab("/"), "Trace a parcel · Order 2", "Order 3")
  expect tab.texts(role(:menuitem)) == ["A new order"]
  tab.press("escape")

  // If it hasn't heard yet, neither copy goes where it's sent.
  unseen = tab.stored(:local, "desk")
  for (order, place) in [("Order 1", "Order 3"), ("Order 2", "A new order")] {
    tab.store(:local, "desk", seen)
    tab.store(:local, "desk", unseen, is_heard: false)
    move_to(tab, "Trace a parcel · {order}", place)
    expect tab.texts(css(".picker .swatch"))
      == ["Trace a parcel · Order 1", "Trace a parcel · Order 2", "Cancel an order · Order 2"]
  }
}
