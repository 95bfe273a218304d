// Text as the search sees it: a list of characters, and where its words begin and end.
import unicode

// Capitals and look-alike forms, such as ＡＢ for ab, are all made the same. Chinese and the like
// put no space beside a number or an email address, so one is added.
pub fn folded(text: Str) -> List<Char> {
  var chars = List<Char>()
  for c in unicode.fold_full(unicode.nfkc(text)).chars {
    if chars.last() is some(last) and (needs_space(last, c) or needs_space(c, last)) {
      chars.push(' ')
    }

    chars.push(c)
  }

  chars
}

// The wide characters are those of Chinese, Japanese and Korean.
fn needs_space(plain: Char, other: Char) -> Bool {
  plain <= '~'
    and plain != '@'
    and other > '~'
    and (unicode.char_width(other) == 2
      or unicode.script(other) is :thai | :lao | :khmer | :myanmar)
}

// Digits count as letters here, and nothing invisible does.
pub fn is_letter(c: Char) -> Bool {
  claim if c <= '~' { result == (c is 'a'..='z' | 'A'..='Z' | '0'..='9') }

  not is_joiner(c) and unicode.is_word_char(c) and not unicode.is_default_ignorable(c)
}

pub fn is_joiner(c: Char) -> Bool { c is '.' | '@' | '_' | '+' | '-' }

pub fn is_letter_at(text: [Char], at: Int) -> Bool { 0 <= at < text.size and is_letter(text[at]) }

pub fn is_at(text: [Char], at: Int, c: Char) -> Bool { 0 <= at < text.size and text[at] == c }

// One dot or hyphen holds a word together, as in "jo.ann", and several don't, as in "it's...ben".
pub fn is_joint(text: [Char], at: Size) -> Bool {
  (at < text.size
      and is_joiner(text[at])
      and is_letter_at(text, at - 1)
      and is_letter_at(text, at + 1))
    or ends_a_name(text, at)
    or ends_a_name(text, at - 1)
}

// The underscore in "ben_@example.com" is part of the address.
fn ends_a_name(text: [Char], at: Int) -> Bool {
  is_at(text, at, '_') and is_at(text, at + 1, '@') and is_letter_at(text, at - 1)
}

pub fn is_in_word(text: [Char], at: Int) -> Bool {
  0 <= at < text.size and (is_letter(text[at]) or is_joint(text, at))
}

// Whether `at` is in the middle of a run of digits, or of a run of other letters.
pub fn is_mid_run(text: [Char], at: Size) -> Bool {
  is_letter_at(text, at - 1)
    and is_letter_at(text, at)
    and unicode.is_digit(text[at - 1]) == unicode.is_digit(text[at])
}

// From the first letter to the last.
pub fn trimmed(text: [Char]) -> [Char] {
  claim result.filter(is_letter) == text.filter(is_letter)

  from = text.find_where(is_letter) else return text[..0]
  last = text.find_last_where(is_letter) else panic("it has a letter")
  text[from..last + 1]
}

// An @ that's inside a word is taken for an email address.
pub fn has_email(text: [Char]) -> Bool {
  claim if result { text.has('@') }
  claim every at, c in text {
    if c == '@' and is_letter_at(text, at - 1) and is_letter_at(text, at + 1) { result }
  }

  for at, c in text {
    if c == '@' and is_joint(text, at) { return true }
  }

  false
}

// Such as 10.01 or 1,250.00.
pub fn is_price(text: [Char]) -> Bool {
  point = text.size - 3
  point > 0
    and text[point] == '.'
    and text[point - 1].is_digit()
    and text[..point].all(c => c.is_digit() or c == ',')
    and text[point + 1..].all(c => c.is_digit())
}

// Whether a stretch begins and ends with a letter, and any reader would see that it's separate. So
// it has blanks, brackets or the like around it, or an ellipsis, or a period that ends a sentence.
pub spec fn is_set_apart(text: [Char], from: Int, to: Int) -> Bool {
  0 <= from < to <= text.size
    and is_letter(text[from])
    and is_letter(text[to - 1])
    and (is_gap(text, from - 1) or (from >= 2 and text[from - 2] == '.' and text[from - 1] == '.'))
    and (is_gap(text, to) or (text[to] == '.' and (is_gap(text, to + 1) or text[to + 1] == '.')))
}

pub spec fn is_gap(text: [Char], at: Int) -> Bool {
  at < 0 or at >= text.size or not (is_letter(text[at]) or is_joiner(text[at]))
}

// Whether a stretch is all letters, apart from single dots, hyphens or the like between them.
pub spec fn is_one_word(text: [Char]) -> Bool {
  every at, c in text {
    is_letter(c)
      or (is_joiner(c)
        and 0 < at < text.size - 1
        and is_letter(text[at - 1])
        and is_letter(text[at + 1]))
  }
}
