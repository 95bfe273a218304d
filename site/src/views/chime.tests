import random
import test_tabs { BrowserTab, css, open_tab, wait }
import ../agent { answer, open_chat, promise, up_next }

with test_tabs

const switch = "Chime before a promise is due"

// This one has the browser's own bell, which a test can't hear.
test "the chime is remembered, and the page goes on after it rings" {
  set_time_limit(120s)
  tab = open_tab("/")
  expect tab.attribute(switch, "aria-pressed") == "false"
  tab.click(switch)
  tab.reload()
  expect tab.attribute(switch, "aria-pressed") == "true"
  open_chat(tab, "Maya")
  promise(tab, "1 minute")
  wait(31s)
  expect up_next(tab) == "Maya Promise due in 0:29"
}

type FakeBell {}

FakeBell is Bell {
  fn ring(self) -> Bell.ring { :sounded }
}

// Waits, and returns the second of each chime, counted from the start of the wait.
fn listen(seconds: Int) -> List<Int> {
  var heard = List<Int>()
  for second in 1..=seconds {
    before = Bell.ring.calls.size
    wait(1s)
    for _ in before..Bell.ring.calls.size { heard.push(second) }
  }

  heard
}

// Copies Cancel an order's promise of 1 minute.
fn promise_ben(tab: BrowserTab) {
  open_chat(tab, "Ben")
  tab.click("Cancel an order")
  answer(tab, "Order number", "51877")
  answer(tab, "Email", "ben@example.com")
  tab.click("Copy reply")
}

test "each promise chimes when it has 30 seconds left, if the bell is on" with Bell = FakeBell {} {
  set_time_limit(120s)
  has_bell = each(true, false)
  tab = open_tab("/")
  if has_bell { tab.click(switch) }
  promise_ben(tab)
  promise(tab, "5 minutes")
  expect listen(360) == if has_bell { [30, 270] } else { [] }
  expect Bell.ring.calls.size == if has_bell { 3 } else { 0 }  // The switch rings too.
}

type Move = hold_for_one | hold_for_two | keep_one | reload | wrap_up_and_undo

// Opening tabs is slow, so this draws one long run of moves, and not many short ones.
test "whatever two tabs do, each open promise chimes once and on time" with Bell = FakeBell {} {
  set_time_limit(120s)
  tabs = [open_tab("/"), open_tab("/")]
  tabs[0].click(switch)
  promise_ben(tabs[0])
  open_chat(tabs[1], "Maya")

  // The seconds that are left of Ben's hold, of Maya's, and of the procedure's promise to Ben.
  var rng = random.new(1), left: [Int?; 3] = [none, none, 60]
  for _ in 0..40 {
    side = rng.below(2)
    tab = tabs[side]
    match Move.all[rng.below(Move.all.size)] {
      :hold_for_one => {
        promise(tab, "1 minute")
        left[side] = 60
      }
      :hold_for_two => {
        promise(tab, "2 minutes")
        left[side] = 120
      }
      :keep_one => if left[side].take() is not none {
        tab.click(css(".reminder:last-of-type button", text: "I've checked back"))
      }
      :reload => tab.reload()
      :wrap_up_and_undo => if left[side] is not none {
        for label in ["Wrap up", "Wrap up anyway", "Undo"] { tab.click(label) }
      }
    }

    seconds = 1 + rng.below(25)
    chimes = left.filter_map(it => it.map(time => time - 30)).filter(at => 0 < at <= seconds)
    expect listen(seconds) == Set.of(chimes).map(at => at).sorted()
    for edit time in left { time = time.map(it => it - seconds) }
  }
}

test "a tab that the browser keeps silent leaves the chime to another" with Bell = FakeBell {} {
  tab = open_tab("/")
  tab.click(switch)
  promise_ben(tab)
  _ = open_tab("/")
  Bell.ring.answer_next(:silent)
  expect listen(60) == [30, 30]
}
