import test_tabs { BrowserTab, css, open_tab }
import ../agent { answer, assign, open_chat, open_maya, steps }

with test_tabs

// The rows, counted from 1, in which a thread of this color has this class.
fn rows_with(tab: BrowserTab, color: Str, mark: Str) -> List<Int> {
  rows = List.filled_by(tab.count(css(".step")), at => at + 1)
  rows.filter(row => {
    classes = tab.attribute(css(".step:nth-child({row}) [data-color={color}]"), "class") else ""
    classes.contains(mark)
  })
}

test "three procedures are woven, with each shared question once" {
  tab = open_tab("/")
  open_maya(tab)
  expect steps(tab, "to_do") == [
    "Order number", "Email", "Item", "Remedy", "Email a return label", "Refund amount",
    "Explain the refund", "Explain the exchange", "Address", "Update the address",
    "Confirm the address", "Promise to check back", "Tracking number", "Parcel status",
    "Say that it's coming", "Send it again", "Say that it's replaced",
  ]
  expect tab.texts(css(".progress")) == ["0 of 17 steps done · 4 repeat questions saved"]
  expect tab.texts(css(".shared")) == ["shared by 3", "shared by 2", "shared by 2"]
}

test "a thread runs from its first step to its last, with a knot at each" {
  tab = open_tab("/")
  open_chat(tab, "Maya")
  tab.click("Reset a password")
  assign(tab, "Change an address")
  expect rows_with(tab, "teal", "knot") == [1, 2, 3]
  expect rows_with(tab, "teal", "goes-on") == [1, 2]
  expect rows_with(tab, "green", "knot") == [1, 4, 5, 6, 7]
  expect rows_with(tab, "green", "from-above") == [2, 3, 4, 5, 6, 7]
}

test "a tie spans just the threads that share the question" {
  set_time_limit(120s)
  tab = open_tab("/")
  open_maya(tab)
  lane = tab.bounding_box(css(".step:first-child [data-color=blue]"))
  spans = tab.bounding_boxes(css(".tie")).map(tie => {
    (((tie.x - lane.x) / lane.width).round(), (tie.width / lane.width).round())
  })

  expect spans == [(0.0, 3.0), (0.0, 2.0), (1.0, 2.0)]
}

test "each row shows its answer, and whether it's done, asked or ready" {
  tab = open_tab("/")
  open_maya(tab)
  answer(tab, "Order number", "48213")
  tab.click("Copy question")
  expect tab.texts(css(".step .answer")) == ["48213"]
  expect tab.texts(css(".step:has(.threads.is-done) .title")) == ["Order number"]
  expect tab.texts(css(".step:has(.badge) .title")) == ["Email"]
  answer(tab, "Email", "maya@example.com")
  expect tab.texts(css(".step:has(.badge) .title")) == ["Item", "Address"]
  expect tab.texts(css(".step .badge")) == ["Ready", "Ready"]
}

test "removing a procedure leaves the questions that the others need" {
  tab = open_tab("/")
  open_maya(tab)
  tab.click("Remove: Return an item")
  tab.click("Remove: Trace a parcel")
  expect steps(tab, "to_do")
    == ["Order number", "Email", "Address", "Update the address", "Confirm the address"]
  expect tab.texts(css(".progress")) == ["0 of 5 steps done"]
}
