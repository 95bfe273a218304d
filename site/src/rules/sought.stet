// What to search for, given a guarded answer. An answer is often pasted with the customer's own
// words around it, and those mustn't hide the detail.
import unicode
import ./letters { is_in_word, is_mid_run, is_price, trimmed }

// A number with fewer digits may be a year, or a group that many tracking numbers begin with.
const long_number = 5

const lead_ins: List<List<Char>> = [
  "is", "it's", "it’s", "its", "to", "at", "address", "order", "number", "no", "ref", "tracking",
].map(word => word.char_list())

const sign_offs: List<List<Char>> = ["thanks", "thank", "please"].map(word => word.char_list())

// An address's numbers aren't sought by themselves, since neighbors share a postal code.
pub fn details_in(answer: [Char], is_address: Bool) -> List<List<Char>> {
  claim never panics
  claim any detail in result { detail == trimmed(answer) }
  claim every from in 0..answer.size {
    every to in from..=answer.size {
      word = answer[from..to]
      if is_whole_word(answer, from, to) and points_to_one(word, is_address) {
        any detail in result { detail == word }
      }
    }
  }

  core = without_small_talk(answer)
  var details: List<List<Char>> = [trimmed(answer), trimmed(core)]
  number = trimmed(numbered_part(core))
  if not is_address and not is_price(number) { details.push(number) }
  for word in words(answer) {
    if word.has('@') or (not is_address and is_long_number(word)) { details.push(word) }
  }

  details
}

// An email address, or a number of five digits or more that's no price and no part of an address.
pub spec fn points_to_one(word: [Char], is_address: Bool) -> Bool {
  word.has('@') or (not is_address and word.count(unicode.is_digit) >= 5 and not is_price(word))
}

pub spec fn is_whole_word(text: [Char], from: Int, to: Int) -> Bool {
  0 <= from < to <= text.size
    and not is_in_word(text, from - 1)
    and not is_in_word(text, to)
    and every at in from..to { is_in_word(text, at) }
}

fn is_long_number(word: [Char]) -> Bool {
  word.count(unicode.is_digit) >= long_number and not is_price(word)
}

fn words(text: [Char]) -> List<[Char]> {
  claim every start in 0..text.size {
    every end in start..=text.size {
      if is_whole_word(text, start, end) {
        any word in result { word == text[start..end] }
      }
    }
  }

  var found = List<[Char]>(), from = 0
  for at in 0..text.size + 1 {
    invariant 0 <= from <= at and not is_in_word(text, from - 1)
    invariant every inside in from..at { is_in_word(text, inside) }

    if is_in_word(text, at) { continue }
    if from < at { found.push(text[from..at]) }
    from = at + 1
  }

  found
}

// "4 Mill Lane", given "My address is 4 Mill Lane, thanks". An answer with no number stays whole,
// or "I have no order number" would leave an everyday word to be guarded. So does one whose number
// is in an email's domain.
fn without_small_talk(answer: [Char]) -> [Char] {
  digit = answer.find_where(unicode.is_digit) else return answer
  if answer[..digit].has('@') { return answer }

  var from = 0
  for at in 0..digit {
    if word_end(answer[..digit], at, lead_ins) is some(end) { from = end }
  }

  for at in digit..answer.size {
    if word_end(answer, at, sign_offs) is not none { return answer[from..at] }
  }

  answer[from..]
}

// If one of `choices` is written at `at`, where it ends.
fn word_end(text: [Char], at: Size, choices: [List<Char>]) -> Size? {
  if is_mid_run(text, at) { return none }
  for word in choices {
    if text[at..].starts_with(word) and not is_mid_run(text, at + word.size) {
      return at + word.size
    }
  }

  none
}

// From the first word that has a digit to the last, as in "sent as 9400 1000 0042 by air".
fn numbered_part(text: [Char]) -> [Char] {
  var from = text.find_where(unicode.is_digit) else return text
  var to = text.find_last_where(unicode.is_digit) else panic("it has a digit")
  while is_in_word(text, from - 1) { from -= 1 }
  while is_in_word(text, to) { to += 1 }
  text[from..to]
}
