test "a detail is found however it's written" {
  for text in [
    "AB-1234", "ab 1234", "It's #AB1234.", "ab1234.Thanks", "x.com/?id=AB_1234", "ＡＢ１２３４",
  ] {
    expect mentions(text, "AB-1234")
  }

  expect mentions("Send it to 12 ELM ST LEEDS, please", "12 Elm St., Leeds")
  expect mentions("I've written to Maya@Example.com.", "maya@example.com")
}

test "an email address is found whatever it's been run up against" {
  for text in [
    "it's...ben@example.com", "it's…ben@example.com", "mine--ben@example.com", "<ben@example.com>",
    "ben@example.com...thanks", "ben@example.com.Thanks", "ben@example.com-thanks",
    "_ben@example.com_", "mailto:ben@example.com", "ann@example.com/ben@example.com",
    "@ben@example.com", "ben @ example.com", "ben@exam\u{200b}ple.com", "✔\u{fe0f}ben@example.com",
  ] {
    expect mentions(text, "ben@example.com")
  }
}

test "a number is found next to a word or an email address" {
  for text in [
    "order48213", "48213thanks", "注文48213です", "48213...ben@example.com", "48213@ noon",
    "4.82.13",
  ] {
    expect mentions(text, "48213")
  }
}

test "a longer number, a price or another address isn't a mention" {
  expect not mentions("Order 10012 and order 21001", "1001")
  expect not mentions("A refund of $10.01", "1001")
  expect not mentions("jo.ann@example.com", "ann@example.com")
  for text in ["$1001.50", "$1,001.50", "USD10.01", "sam1001@example.com", "sam.1001@example.com"] {
    expect not mentions(text, "1001")
  }

  for text in ["joann@example.com", "a.nn@example.com", "ann@example.com.au", "ann@example.coms"] {
    expect not mentions(text, "ann@example.com") and not mentions(text, "<ann@example.com>.")
  }

  expect not mentions("14 Mill Lane", "4 Mill Lane") and not mentions("4 Mill Lanes", "4 Mill Lane")
}

test "a detail that looks like a price is found as one" {
  expect mentions("It's 4821.30.", "4821.30") and not mentions("It's 482130", "4821.30")
}

test "a detail that's too short to point to anyone is never found" {
  expect not mentions("It's 123", "123") and not mentions("", "") and not mentions("----", "----")
}

test "a detail is found between any other words" (before: Text, detail: Text, after: Text) {
  expect mentions("{before} {detail}1234 {after}", "{detail}1234")
}

test "a number is guarded whatever was saved around it" {
  for answer in [
    "Order #48213", "order48213", "Order-48213 (blue)", "No.48213", "It's 48213, thanks!",
    "Bestellung 48213 vom 3. Januar", "48213 and 48214", "51877/48213", "ben@example.com, 48213",
  ] {
    expect mentions("48213", answer) and mentions("I have order 48213 open.", answer)
    expect not mentions("I have order 482130 open.", answer)
  }

  expect mentions("7007", "Purchase 7007 (the blue one)")
  expect mentions("tr3058826", "Parcel TR-305-8826, sent on 3 May")
  expect mentions("940010000042", "Sent as 9400 1000 0042 by air")
}

test "an email address is guarded whatever was saved around it" (is_address: Bool) {
  for answer in [
    "Ben <ben@example.com>",
    "it's...ben@example.com",
    "ann@example.com or ben@example.com.",
  ] {
    expect mentions("ben@example.com", answer, is_address: is_address)
    expect not mentions("Ben, it's jo.ben@example.com", answer, is_address: is_address)
  }

  expect mentions("ben_@example.com", "Ben <ben_@example.com>", is_address: is_address)
}

test "an address is guarded without the small talk around it" {
  for answer in [
    "My address is 4 Mill Lane, Dover",
    "Please send it to 4 Mill Lane, Dover. Thank you!",
    "It’s 4 Mill Lane, Dover",
    "4 Mill Lane, Dover. Please leave it at number 6.",
  ] {
    expect mentions("We'll deliver to 4 Mill Lane, Dover.", answer, is_address: true)
  }
}

test "what two customers may well share isn't guarded" {
  for (text, answer) in [
    ("7 Oak Street, Dover 19901", "4 Mill Lane, Dover 19901"),
    ("12000 Oak Street", "12000 Mill Lane"),
    ("Lark House, Dover 19901", "It's Rose Cottage, Dover 19901"),
    ("Flat C, 4 Mill Lane", "Flat B, 4 Mill Lane"),
    ("Elm Court, 4 Mill Lane", "Isis Court, 4 Mill Lane"),
    ("4 Oak Street, Leeds", "4 Oak Street, Pleasenton"),
  ] {
    expect not mentions(text, answer, is_address: true)
  }

  for (text, answer) in [
    ("I have order 51877 open.", "Order #48213"),
    ("I have your order number.", "I have no order number"),
    ("CD-48213", "AB-48213"),
    ("ORD-20270108-002", "ORD-20270108-001"),
    ("9400 1000 0077", "9400 1000 0042"),
    ("by 15 January 2027", "48213, from 2027"),
    ("I've refunded $120.50.", "48213, for $120.50"),
    ("I've refunded $120.50.", "Not sure, I paid $120.50"),
    ("ann@no1mail.com", "ben@no1mail.com"),
    ("Email: jo.ann@example.com", "Email: joann@example.com"),
  ] {
    expect not mentions(text, answer)
  }
}

// The proofs begin once capitals and look-alikes have been folded, and this test begins before.
test "an answer is found in a reply that's been filled with it" (answer: Text, is_address: Bool) {
  if folded(answer).count(is_letter) < 4 { return }
  for reply in [answer, "It's {answer}.", "({answer.upper_ascii()})", "it's...{answer}...thanks"] {
    expect mentions(reply, answer, is_address: is_address)
  }
}

test "a detail is guarded in a language that has no spaces" {
  expect mentions("我的邮箱是ben@example.com", "ben@example.com")
  expect mentions("ben@example.com", "メールはben@example.comです")
  expect mentions("I have order 48213 open.", "オーダー48213です")
}

const unspaced: List<Text> = ["", "是", "です", "オーダー", "ﾒｰﾙ", "입니다", "ค่ะ"]

test "words that take no spaces neither hide a detail nor make two alike" {
  (detail, other) = each(("ann@example.com", "joann@example.com"), ("48213", "482130"))
  (before, after) = (unspaced[each(0..unspaced.size)], unspaced[each(0..unspaced.size)])
  run_on = before + detail + after
  for spaced in [detail, "It's {detail}, thanks"] {
    expect mentions(run_on, spaced) and mentions(spaced, run_on)
  }

  expect not mentions(run_on, before + other + after)
    and not mentions(before + other + after, run_on)
}
