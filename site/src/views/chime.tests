import test_tabs { open_tab, wait }
import ../agent { open_chat, promise, up_next }

// A test can't hear, so this only sees that ringing doesn't break the page.
test "the chime is remembered, and the page goes on after it rings" with test_tabs {
  set_time_limit(120s)
  switch = "Chime before a promise is due"
  tab = open_tab("/")
  expect tab.attribute(switch, "aria-pressed") == "false"
  tab.click(switch)
  tab.reload()
  expect tab.attribute(switch, "aria-pressed") == "true"
  open_chat(tab, "Maya")
  promise(tab, "1 minute")
  wait(31s)
  expect up_next(tab) == "Maya Promise due in 0:29"
}
