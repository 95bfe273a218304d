// Prepared wording, such as "I've found order [order number].", and how its blanks are filled in.
import unicode

// The name of something that's known about a customer, such as "order number".
pub type Detail = Text

pub type Piece = words(Text) | blank(Detail)

// A stretch of a filled wording. A blank whose answer isn't known yet is `missing`.
pub type Part = words(Text) | answer(Text) | missing(Detail)

// Names that differ only in their capitals or their spacing are the same detail.
pub fn detail_named(name: Str) -> Detail { unicode.lower(unicode.words(name).join(" ")) }

// A bracket that's never closed is ordinary text.
pub fn pieces(wording: Str) -> List<Piece> {
  var found = List<Piece>(), rest = wording
  while rest.cut('[') is (before, some(opened)) and opened.cut(']') is (name, some(after)) {
    if not before.is_empty() { found.push(:words(before)) }
    found.push(:blank(detail_named(name)))
    rest = after
  }

  if not rest.is_empty() { found.push(:words(rest)) }
  found
}

pub fn blanks(wording: Str) -> List<Detail> {
  claim every piece in pieces(wording) {
    if piece is :blank(detail) { result.has(detail) }
  }

  claim every detail in result { pieces(wording).has(:blank(detail)) }

  var details = List<Detail>()
  for piece in pieces(wording) {
    if piece is :blank(detail) { details.push(detail) }
  }

  details
}

// An answer goes in as it is, so brackets in one aren't taken for more blanks.
pub fn fill(wording: Str, answers: Map<Detail, Text>) -> List<Part> {
  // A filled wording has nothing in it but its own words and the answers that it names.
  claim result.size == pieces(wording).size
  claim every at, piece in pieces(wording) {
    match piece {
      :words(words) => result[at] == :words(words)
      :blank(detail) if answers.has(detail) => result[at] == :answer(answers[detail])
      :blank(detail) => result[at] == :missing(detail)
    }
  }

  pieces(wording).map(piece => match piece {
    :words(words) => Part.words(words)
    :blank(detail) => if answers.get(detail) is some(text) {
      :answer(text)
    } else {
      :missing(detail)
    }
  })
}

pub fn Part.text(self) -> Text {
  match self {
    :words(text) | :answer(text) => text
    :missing(detail) => "[{detail}]"
  }
}

pub fn plain_text(parts: [Part]) -> Text { parts.map(part => part.text()).join("") }

pub fn filled_text(wording: Str, answers: Map<Detail, Text>) -> Text {
  plain_text(fill(wording, answers))
}
