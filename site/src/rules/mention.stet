// Finds a customer's detail in a text, however it has been capitalized, spaced or punctuated.
import ./letters { folded, is_at, is_in_word, is_joiner, is_letter, is_letter_at, is_mid_run }
import ./letters { is_one_word, is_set_apart }
import ./sought

// Anything shorter, such as the "12" of a house, would turn up in everyone's replies by chance.
const shortest_detail = 4

// "AB-1234" is mentioned by "ab 1234" and by "#AB1234", but not by "AB-12345".
pub fn mentions(text: Str, answer: Str, is_address: Bool = false) -> Bool {
  claim result == any detail in sought.details_in(folded(answer), is_address) {
    is_written_in(folded(text), detail)
  }

  chars = folded(text)
  sought.details_in(folded(answer), is_address).any(detail => has_detail(chars, detail))
}

// Whether the stretch has just the characters of `wanted` that count, and ends with one of them.
spec fn spells(text: [Char], from: Int, to: Int, wanted: [Char], is_exact: Bool) -> Bool {
  0 <= from < to <= text.size
    and counts(text[to - 1], is_exact)
    and text[from..to].filter(c => counts(c, is_exact)) == wanted
}

spec fn is_written_at(text: [Char], from: Int, to: Int, detail: [Char]) -> Bool {
  is_exact = needs_its_joiners(detail)
  wanted = detail.filter(c => counts(c, is_exact))
  wanted.size >= 4
    and spells(text, from, to, wanted, is_exact)
    and counts(text[from], is_exact)
    and stands_alone(text, from, to, is_exact)
}

spec fn is_written_in(text: [Char], detail: [Char]) -> Bool {
  any from in 0..text.size {
    any to in 0..=text.size { is_written_at(text, from, to, detail) }
  }
}

fn has_detail(text: [Char], detail: [Char]) -> Bool {
  claim result == is_written_in(text, detail)

  is_exact = needs_its_joiners(detail)
  wanted = spelling(detail, is_exact)
  if wanted.size < shortest_detail { return false }
  for from in 0..text.size {
    invariant every start in 0..from {
      every to in 0..=text.size { not is_written_at(text, start, to, detail) }
    }

    if text[from] == wanted[0]
        and end_of(text, from, wanted, is_exact) is some(to)
        and stands_alone(text, from, to, is_exact) {
      return true
    }
  }

  false
}

// jo.ann@example.com and joann@example.com may be two people, and 10.01 isn't 1001.
fn needs_its_joiners(detail: [Char]) -> Bool {
  letters.has_email(detail) or letters.is_price(detail)
}

fn counts(c: Char, is_exact: Bool) -> Bool { is_letter(c) or (is_exact and is_joiner(c)) }

fn spelling(text: [Char], is_exact: Bool) -> List<Char> { text.filter(c => counts(c, is_exact)) }

// Where the stretch that begins at `from` and spells `wanted` ends, if there is one.
fn end_of(text: [Char], from: Size, wanted: [Char], is_exact: Bool) -> Size? {
  require from <= text.size and wanted.size > 0
  claim if result is some(to) { spells(text, from, to, wanted, is_exact) }
  claim every to in 0..=text.size {
    if spells(text, from, to, wanted, is_exact) { result == to }
  }

  var matched = 0
  for at in from..text.size {
    invariant text[from..at].filter(c => counts(c, is_exact)) == wanted[..matched]

    if not counts(text[at], is_exact) { continue }
    if text[at] != wanted[matched] { return none }
    matched += 1
    if matched == wanted.size { return at + 1 }
  }

  none
}

// A stretch doesn't count if it's only part of a longer number, word, email address or price.
fn stands_alone(text: [Char], from: Size, to: Size, is_exact: Bool) -> Bool {
  // Order 1001 isn't found in 21001, or in 10012.
  claim every edge in [from, to] {
    if 0 < edge < text.size and text[edge - 1].is_digit() and text[edge].is_digit() { not result }
  }

  if is_exact {
    not is_in_word(text, from - 1) and not is_letter_at(text, to) and not is_country_at(text, to)
  } else {
    not is_mid_run(text, from)
      and not is_mid_run(text, to)
      and not (is_at(text, to, '@') and is_letter_at(text, to + 1))
      and not is_price_at(text, from, to)
      and not is_price_at(text, from, to + 3)
  }
}

// An ending such as ".au" makes another email address of it, and ".Thanks" doesn't.
fn is_country_at(text: [Char], at: Size) -> Bool {
  is_at(text, at, '.')
    and is_letter_at(text, at + 1)
    and is_letter_at(text, at + 2)
    and not is_letter_at(text, at + 3)
}

fn is_price_at(text: [Char], from: Size, to: Int) -> Bool {
  from <= to <= text.size
    and letters.is_price(text[from..to])
    and not (from > 0 and letters.is_joint(text, from - 1))
    and not is_in_word(text, to)
}

// A detail that's copied as it is can't be missed, whatever else is in the text.
proof fn a_copy_is_found(text: [Char], from: Size, to: Size) {
  require is_set_apart(text, from, to) and text[from..to].count(is_letter) >= 4
  claim is_written_in(text, text[from..to])

  prove is_written_at(text, from, to, text[from..to])
}

// A guarded answer is found wherever it's set apart in a text.
pub proof fn an_answer_is_found(text: Str, from: Size, to: Size, answer: Str, is_address: Bool) {
  spec (chars, detail) = (folded(text), letters.trimmed(folded(answer)))

  require is_set_apart(chars, from, to) and chars[from..to] == detail
  require detail.count(is_letter) >= 4

  claim mentions(text, answer, is_address: is_address)

  a_copy_is_found(chars, from, to)
}

// Nor can other spacing or punctuation hide it, unless that makes a price or an email address.
pub proof fn spacing_hides_nothing(text: Str, from: Size, to: Size, answer: Str, is_address: Bool) {
  spec (chars, detail) = (folded(text), letters.trimmed(folded(answer)))

  require is_set_apart(chars, from, to) and not letters.is_price(chars[from..to])
  require chars[from..to].filter(is_letter) == folded(answer).filter(is_letter)
  require folded(answer).count(is_letter) >= 4
  require not detail.has('@') and not letters.is_price(detail)

  claim mentions(text, answer, is_address: is_address)

  prove is_written_at(chars, from, to, detail)
}

// An email address or a long number is found by itself, whatever was saved around it.
pub proof fn other_words_hide_nothing(
  text: Str,
  from: Size,
  to: Size,
  answer: Str,
  start: Size,
  end: Size,
  is_address: Bool,
) {
  spec (chars, saved) = (folded(text), folded(answer))

  require is_set_apart(saved, start, end) and is_one_word(saved[start..end])
  require sought.points_to_one(saved[start..end], is_address)
  require is_set_apart(chars, from, to) and chars[from..to] == saved[start..end]
  require saved[start..end].count(is_letter) >= 4

  claim mentions(text, answer, is_address: is_address)

  prove sought.is_whole_word(saved, start, end)
  a_copy_is_found(chars, from, to)
}
