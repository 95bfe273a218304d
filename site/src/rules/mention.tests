test "a detail is found however it's written" {
  for text in [
    "AB-1234", "ab 1234", "It's #AB1234.", "ab1234.Thanks", "x.com/?id=AB_1234", "ＡＢ１２３４",
  ] {
    expect mentions(text, "AB-1234")
  }

  expect mentions("Send it to 12 ELM ST LEEDS, please", "12 Elm St., Leeds")
  expect mentions("I've written to Maya@Example.com.", "maya@example.com")
}

test "an email address is found whatever it's been run up against" {
  for text in [
    "it's...ben@example.com", "it's…ben@example.com", "mine--ben@example.com", "<ben@example.com>",
    "ben@example.com...thanks", "ben@example.com.Thanks", "ben@example.com-thanks",
    "_ben@example.com_", "mailto:ben@example.com", "ann@example.com/ben@example.com",
    "@ben@example.com", "ben @ example.com", "ben@exam\u{200b}ple.com", "✔\u{fe0f}ben@example.com",
  ] {
    expect mentions(text, "ben@example.com")
  }
}

test "a number is found next to a word or an email address" {
  for text in [
    "order48213", "48213thanks", "注文48213です", "48213...ben@example.com", "48213@ noon",
    "4.82.13",
  ] {
    expect mentions(text, "48213")
  }
}

test "a longer number, a price or another address isn't a mention" {
  expect not mentions("Order 10012 and order 21001", "1001")
  expect not mentions("A refund of $10.01", "1001")
  expect not mentions("jo.ann@example.com", "ann@example.com")
  for text in ["$1001.50", "$1,001.50", "USD10.01", "sam1001@example.com", "sam.1001@example.com"] {
    expect not mentions(text, "1001")
  }

  for text in ["joann@example.com", "a.nn@example.com", "ann@example.com.au", "ann@example.coms"] {
    expect not mentions(text, "ann@example.com") and not mentions(text, "<ann@example.com>.")
  }

  expect not mentions("14 Mill Lane", "4 Mill Lane") and not mentions("4 Mill Lanes", "4 Mill Lane")
}

test "a detail that looks like a price is found as one" {
  expect mentions("It's 4821.30.", "4821.30") and not mentions("It's 482130", "4821.30")
}

test "a detail that's too short to point to anyone is never found" {
  expect not mentions("It's 123", "123") and not mentions("", "") and not mentions("----", "----")
}

test "a detail is found between any other words" (before: Text, detail: Text, after: Text) {
  expect mentions("{before} {detail}1234 {after}", "{detail}1234")
}
