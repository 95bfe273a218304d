// What to search for, given a guarded answer. An answer is often pasted with the customer's own
// words around it, and those mustn't hide the detail.
import unicode
import ./letters { is_email, is_in_word, is_mid_run, is_price, trimmed }

// A number with fewer digits may be a year, or a group that many tracking numbers begin with.
const long_number = 5

const lead_ins: List<List<Char>> =
  ["is", "it's", "it’s", "its", "to", "at", "address", "order", "number", "no", "ref", "tracking"]
    .map(word => word.char_list())

const sign_offs: List<List<Char>> = ["thanks", "thank", "please"].map(word => word.char_list())

// An address's numbers aren't sought by themselves, since neighbors share a postal code.
pub fn details_in(answer: [Char], is_address: Bool) -> List<List<Char>> {
  core = without_small_talk(answer)
  var details: List<List<Char>> = [trimmed(answer), trimmed(core)]
  number = trimmed(numbered_part(core))
  if not is_address and not is_price(number) { details.push(number) }
  for word in words(answer) {
    if is_email(word) or (not is_address and is_long_number(word)) { details.push(word) }
  }

  details
}

fn is_long_number(word: [Char]) -> Bool {
  word.count(unicode.is_digit) >= long_number and not is_price(word)
}

fn words(text: [Char]) -> List<[Char]> {
  var found = List<[Char]>(), from = 0
  for at in 0..text.size + 1 {
    if is_in_word(text, at) { continue }
    if from < at { found.push(text[from..at]) }
    from = at + 1
  }

  found
}

// "4 Mill Lane", given "My address is 4 Mill Lane, thanks". An answer with no number stays whole,
// or "I have no order number" would leave an everyday word to be guarded. So does one whose number
// is in an email's domain.
fn without_small_talk(answer: [Char]) -> [Char] {
  digit = answer.find_where(unicode.is_digit) else return answer
  if answer[..digit].has('@') { return answer }

  var from = 0
  for at in 0..digit {
    if word_end(answer, at, lead_ins) is some(end) { from = end }
  }

  for at in digit..answer.size {
    if word_end(answer, at, sign_offs) is not none { return answer[from..at] }
  }

  answer[from..]
}

// If one of `choices` is written at `at`, where it ends.
fn word_end(text: [Char], at: Size, choices: [List<Char>]) -> Size? {
  if is_mid_run(text, at) { return none }
  word = choices.first_where(it => text[at..].starts_with(it) and not is_mid_run(text, at + it.size))
  at + (try word).size
}

// From the first word that has a digit to the last, as in "sent as 9400 1000 0042 by air".
fn numbered_part(text: [Char]) -> [Char] {
  var from = text.find_where(unicode.is_digit) else return text
  var to = text.find_last_where(unicode.is_digit) else panic("it has a digit")
  while is_in_word(text, from - 1) { from -= 1 }
  while is_in_word(text, to) { to += 1 }
  text[from..to]
}
