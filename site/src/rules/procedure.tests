import ./events { the_item }
import ./subject { first_slot }

const refund = Step {
  id: 1,
  kind: :promise,
  title: "Promise a refund",
  wording: "I'll refund [item] in [wait].",
  minutes: 1,
  only_if: Condition { detail: "remedy", choice: "Refund" },
}

test "a promise says how long it's for" {
  expect refund.full_wording() == "I'll refund [item] in 1 minute."
  expect Step { ..refund, minutes: 5 }.full_wording() == "I'll refund [item] in 5 minutes."
}

test "a step uses its blanks and its condition" { expect refund.uses() == ["item", "remedy"] }

test "only another choice rules a step out" {
  var answers = Map<Slot, Text>()
  expect not refund.is_ruled_out(the_item, answers)
  answers[first_slot("remedy")] = "Refund"
  expect not refund.is_ruled_out(the_item, answers)
  answers[first_slot("remedy")] = "Exchange"
  expect refund.is_ruled_out(the_item, answers)
}
