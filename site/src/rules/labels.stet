// How the agent tells a chat's orders and items apart. Nothing here is ever filled into a reply.
import unicode
import ./guide { Guide }
import ./subject { Slot, Subject }

// Which order and item a subject is. There's none if there's no other to take it for.
pub fn label(guide: Guide, subject: Subject) -> Text? {
  order = try subject.order_id()
  parts = [
    name_among(guide, :order(order), guide.orders.ids().map(id => Subject.order(id))),
    name_among(guide, subject, guide.orders.items_of(order).map(item => Subject.item(item))),
  ].filter_map(part => part)

  if parts.is_empty() { none } else { parts.join(" · ") }
}

pub fn labeled(text: Str, guide: Guide, subject: Subject) -> Text {
  if label(guide, subject) is some(which) { "{text} · {which}" } else { text }
}

// Whether another of the chat's orders has the same number as the subject's.
pub fn has_twin(guide: Guide, subject: Subject) -> Bool {
  subject.order_id() is some(order)
    and guide.orders.items.any(other => are_namesakes(guide, :order(order), :order(other.order)))
}

fn name_among(guide: Guide, subject: Subject, all: [Subject]) -> Text? {
  if all.size < 2 { return none }
  place = "{if subject is :item(_) { "Item" } else { "Order" }} {(try all.find(subject)) + 1}"
  name = name_of(guide, subject) else return place
  if all.any(other => are_namesakes(guide, subject, other)) { "{name} ({place})" } else { name }
}

// An order's number, or an item's name.
fn name_of(guide: Guide, subject: Subject) -> Text? {
  guide.answers.get(Slot {
    detail: if subject is :item(_) { "item" } else { "order number" },
    subject,
  })
}

fn are_namesakes(guide: Guide, a: Subject, b: Subject) -> Bool {
  a != b
    and name_of(guide, a) is some(first)
    and name_of(guide, b) is some(second)
    and squeezed(first) == squeezed(second)
}

fn squeezed(text: Str) -> Text { unicode.lower(unicode.words(text).join("")) }
