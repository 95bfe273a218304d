// An order goes by its number, and an item by its name.
import unicode
import ./answers { Answers }
import ./subject { Slot, Subject }

pub fn name_slot(subject: Subject) -> Slot {
  Slot { detail: if subject is :item(_) { "item" } else { "order number" }, subject }
}

pub fn are_namesakes(answers: Answers, a: Subject, b: Subject) -> Bool {
  a != b
    and answers.get(name_slot(a)) is some(first)
    and answers.get(name_slot(b)) is some(second)
    and squeezed(first) == squeezed(second)
}

pub fn squeezed(text: Str) -> Text { unicode.lower(unicode.words(text).join("")) }
