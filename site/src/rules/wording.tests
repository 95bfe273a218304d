fn filled(wording: Str, answers: [(Text, Text)]) -> Text {
  plain_text(fill(wording, Map.of(answers, pair => pair)))
}

test "a blank is filled by its name, whatever its capitals and spacing" {
  answers: List<(Text, Text)> = [("name", "Maya"), ("order number", "48213")]
  expect filled("[Name], it's [ order  NUMBER ].", answers) == "Maya, it's 48213."
}

test "a blank with no answer stays in sight" {
  expect fill("Hi [name]", Map()) == [:words("Hi "), :missing("name")]
  expect filled("Hi [name]", []) == "Hi [name]"
}

test "an answer that looks like a blank isn't filled in again" {
  expect filled("[item]", [("item", "[email]"), ("email", "maya@example.com")]) == "[email]"
}

test "stray brackets are ordinary text" {
  expect pieces("a ] b [ c") == [:words("a ] b [ c")]
  expect blanks("[a] and [b") == ["a"]
}

test "wording with no blanks comes out as it went in" (text: Text) {
  plain = text.replace("[", "")
  expect filled(plain, []) == plain
}
