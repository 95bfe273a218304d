// Finds a customer's detail in a text, however it has been capitalized, spaced or punctuated.
import ./letters { folded, is_at, is_in_word, is_joiner, is_letter, is_letter_at, is_mid_run }
import ./sought

// Anything shorter, such as the "12" of a house, would turn up in everyone's replies by chance.
const shortest_detail = 4

// "AB-1234" is mentioned by "ab 1234" and by "#AB1234", but not by "AB-12345".
pub fn mentions(text: Str, answer: Str, is_address: Bool = false) -> Bool {
  chars = folded(text)
  sought.details_in(folded(answer), is_address).any(detail => has_detail(chars, detail))
}

fn has_detail(text: [Char], detail: [Char]) -> Bool {
  is_exact = needs_its_joiners(detail)
  wanted = spelling(detail, is_exact)
  if wanted.size < shortest_detail { return false }
  for from in 0..text.size {
    if text[from] == wanted[0]
        and end_of(text, from, wanted, is_exact) is some(to)
        and stands_alone(text, from, to, is_exact) {
      return true
    }
  }

  false
}

// jo.ann@example.com and joann@example.com may be two people, and 10.01 isn't 1001.
fn needs_its_joiners(detail: [Char]) -> Bool {
  letters.is_email(detail) or letters.is_price(detail)
}

fn counts(c: Char, is_exact: Bool) -> Bool { is_letter(c) or (is_exact and is_joiner(c)) }

fn spelling(text: [Char], is_exact: Bool) -> List<Char> { text.filter(c => counts(c, is_exact)) }

// Where the stretch that begins at `from` and spells `wanted` ends, if there is one.
fn end_of(text: [Char], from: Size, wanted: [Char], is_exact: Bool) -> Size? {
  var matched = 0
  for at in from..text.size {
    if not counts(text[at], is_exact) { continue }
    if text[at] != wanted[matched] { return none }
    matched += 1
    if matched == wanted.size { return at + 1 }
  }

  none
}

// Whether a stretch is more than a part of a longer number, word, email address or price.
fn stands_alone(text: [Char], from: Size, to: Size, is_exact: Bool) -> Bool {
  if is_exact {
    not is_in_word(text, from - 1) and not is_letter_at(text, to) and not is_country_at(text, to)
  } else {
    not is_mid_run(text, from)
      and not is_mid_run(text, to)
      and not (is_at(text, to, '@') and is_letter_at(text, to + 1))
      and not is_price_at(text, from, to)
      and not is_price_at(text, from, to + 3)
  }
}

// An ending such as ".au" makes another email address of it, and ".Thanks" doesn't.
fn is_country_at(text: [Char], at: Size) -> Bool {
  is_at(text, at, '.')
    and is_letter_at(text, at + 1)
    and is_letter_at(text, at + 2)
    and not is_letter_at(text, at + 3)
}

fn is_price_at(text: [Char], from: Size, to: Int) -> Bool {
  from <= to <= text.size
    and letters.is_price(text[from..to])
    and not (from > 0 and letters.is_joint(text, from - 1))
    and not is_in_word(text, to)
}
