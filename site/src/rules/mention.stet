// Finds a customer's detail in a text, however it has been capitalized, spaced or punctuated.
import unicode

// Anything shorter, such as the "12" of a house, would turn up in everyone's replies by chance.
const shortest_detail = 4

// "AB-1234" is mentioned by "ab 1234" and by "#AB1234", but not by "AB-12345".
pub fn mentions(text: Str, detail: Str) -> Bool {
  wanted = words(detail).join("")
  if wanted.char_count() < shortest_detail { return false }
  all = words(text)
  for start in 0..all.size {
    if spells(all[start..], wanted) { return true }
  }

  false
}

// Whether the first few words, run together, are `wanted`.
fn spells(all: [Text], wanted: Str) -> Bool {
  var rest = wanted
  for word in all {
    rest = rest.strip_prefix(word) else return false
    if rest.is_empty() { return true }
  }

  false
}

// An email address or a price stays in one piece, so that 10.01 isn't taken for order 1001.
fn words(text: Str) -> List<Text> {
  var found = List<Text>()
  folded = unicode.fold_full(unicode.nfkc(text))
  for piece in unicode.split_where(folded, c => not is_in_word(c) and not is_joiner(c)) {
    word = unicode.trim_where(piece, is_joiner)
    if word.has('@') or is_price(word) {
      found.push(word)
    } else {
      for part in unicode.split_where(word, is_joiner) {
        if not part.is_empty() { found.push(part) }
      }
    }
  }

  found
}

fn is_in_word(c: Char) -> Bool { unicode.is_word_char(c) and not is_joiner(c) }

fn is_joiner(c: Char) -> Bool { c is '.' | '@' | '_' | '+' | '-' }

fn is_price(word: Str) -> Bool {
  word.cut('.') is (_, some(cents)) and cents.size == 2 and word.to_float() is not none
}
