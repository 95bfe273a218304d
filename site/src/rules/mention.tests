test "a detail is found however it's written" {
  for text in [
    "AB-1234", "ab 1234", "It's #AB1234.", "ab1234.Thanks", "x.com/?id=AB_1234", "ＡＢ１２３４",
  ] {
    expect mentions(text, "AB-1234")
  }

  expect mentions("Send it to 12 ELM ST LEEDS, please", "12 Elm St., Leeds")
  expect mentions("I've written to Maya@Example.com.", "maya@example.com")
}

test "a longer number, a price or another address isn't a mention" {
  expect not mentions("Order 10012 and order 21001", "1001")
  expect not mentions("A refund of $10.01", "1001")
  expect not mentions("jo.ann@example.com", "ann@example.com")
}

test "a detail that's too short to point to anyone is never found" {
  expect not mentions("It's 123", "123") and not mentions("", "") and not mentions("----", "----")
}

test "a detail is found between any other words" (before: Text, detail: Text, after: Text) {
  expect mentions("{before} {detail}1234 {after}", "{detail}1234")
}
