import test_tabs { css, open_tab, wait }
import ./agent { answer, assign, change_bens_address, clocks, correct, open_chat, reasons, steps }
import ./agent { up_next }

with test_tabs

test "the customer who has waited longest is next, after a reload too" {
  tab = open_tab("/")
  open_chat(tab, " Maya ")
  wait(20s)
  open_chat(tab, "Ben")
  wait(45s)
  tab.reload()
  expect tab.texts(css("h1")) == ["Ben"]
  expect reasons(tab) == ["Waiting on you for 1:05", "Waiting on you for 0:45"]
  expect up_next(tab) == "Maya Waiting on you for 1:05"
  expect tab.title() == "Maya · Waiting on you for 1:05"

  tab.click("Go to Maya")
  expect tab.texts(css("h1")) == ["Maya"]
  tab.click("Then Ben")
  expect tab.texts(css("h1")) == ["Ben"]
}

test "a chat needs a name" {
  tab = open_tab("/")
  open_chat(tab, "  ")
  expect reasons(tab) == [] and tab.is_focused("New customer's name")
}

test "an address that isn't a screen leads back to the desk" {
  tab = open_tab("/nowhere")
  tab.click("Back to the desk")
  expect tab.is_visible("Open chat")
}

test "every screen fits a phone, and the strip of chats stays in sight" {
  set_time_limit(120s)
  tab = open_tab("/")
  tab.resize(360, 740)
  expect not tab.overflows_horizontally(css(".screen"))
  tab.click("Try a practice shift")
  tab.click("Step: Send it again")
  expect 0.0 < tab.bounding_box("Chat with Maya").y < 200.0
  for address in ["/", "/procedures", "/procedures/3", "/shift"] {
    tab.visit(address)
    expect not tab.overflows_horizontally(css(".screen"))
    expect not tab.overflows_horizontally(css("html"))
  }
}

test "two tabs share one desk, and each keeps its own place" {
  first = open_tab("/")
  change_bens_address(first)
  second = open_tab("/")
  open_chat(second, "Ola")
  second.click("Return an item")
  answer(second, "Order number", "B-2002")
  expect second.has_text(css(".problem"), "Ben's order number")

  second.click("Chat with Ben")
  correct(second, "address", "9 Kiln Road")
  expect steps(first, "reopened") == ["Update the address"]
  second.click("Chat with Ola")
  expect first.texts(css("h1")) == ["Ben"]
}

test "a tab that hasn't heard the news can't mark a reply with the old answer as sent" {
  tab = open_tab("/")
  change_bens_address(tab)
  corrected = (tab.stored(:local, "desk") else "").replace("4 Mill Lane", "9 Kiln Road")
  tab.store(:local, "desk", corrected, is_heard: false)
  tab.click("Copy reply")
  expect steps(tab, "to_do") == ["Confirm the address"]
  expect tab.is_visible("The last reply you copied is out of date. Don't paste it.")
}

// The first version of the page saved this, five seconds after the tests' clock starts.
const early_desk: [u8] = embed "golden/early_desk.json"

test "a chat that an earlier version saved still opens, and goes on" {
  tab = open_tab("/")
  tab.store(:local, "desk", early_desk.utf8_lossy())
  wait(65s)
  expect reasons(tab) == ["Their turn for 1:00"] and clocks(tab) == ["0:05", "1:00"]
  answer(tab, "Email", "ola@example.com")
  wait(10s)
  expect up_next(tab) == "Ola Waiting on you for 0:10" and clocks(tab) == ["0:15", "1:00"]
}

// The last version with one order to a chat saved this, two seconds after the tests' clock starts.
const one_order_desk: [u8] = embed "golden/one_order_desk.json"

test "a chat from before there were several orders keeps its steps, its guards and its overrules" {
  set_time_limit(120s)
  tab = open_tab("/")
  tab.store(:local, "desk", one_order_desk.utf8_lossy())
  wait(61s)
  tab.reload()
  expect reasons(tab)[0].starts_with("Promise due in")
  expect tab.texts(css(".known dd"))
    == ["Maya", "48231", "maya@example.com", "7007 Main Street", "Lego set 10281"]
  expect steps(tab, "done") == ["Order number", "Address", "Item"]
  expect steps(tab, "awaiting") == ["Paper"] and tab.is_enabled("Copy again")
  expect tab.texts(css(".why")) == ["The order number was 48213, and is now 48231."]

  // This was done before its procedure was removed, and has an address that matched Ola's order.
  assign(tab, "Change an address")
  expect steps(tab, "reopened") == ["Promise to check back", "Update the address"]
  tab.click("Step: Update the address")
  expect tab.has_text(css("#open-step .wording"), "Set the address to 7007 Main Street")
  correct(tab, "order number", "7007")
  expect tab.has_text(css(".problem"), "That's Ola's order number (wrapped up)")
}

test "damaged storage is pointed out, and the desk still works" {
  tab = open_tab("/")
  tab.store(:local, "desk", `{"desk": 7}`)
  expect tab.is_visible("The chats that this browser had saved couldn't be read.")
  open_chat(tab, "Maya")
  expect reasons(tab) == ["Waiting on you for 0:00"]
}

test "random clicks, keys and reloads never break the page" {
  set_time_limit(240s)
  for address in ["/", "/procedures/3"] {
    tab = open_tab("/", browser: address)
    tab.click("Try a practice shift")
    tab.visit(address)
    tab.run_random_steps(60)
    tab.close()
  }
}
