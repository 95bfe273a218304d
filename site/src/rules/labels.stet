// How the agent tells a chat's orders and items apart. Nothing here is ever filled into a reply.
import ./guide { Guide }
import ./names { are_namesakes, name_slot }
import ./subject { Slot, Subject }

// Which order and item a subject is. There's none if there's no other to take it for. If it's shown
// `beside` the answer that's its number or its name, it doesn't repeat that.
pub fn label(guide: Guide, subject: Subject, beside: Slot? = none) -> Text? {
  order = try subject.order_id()
  orders = guide.orders.ids().map(id => Subject.order(id))
  items = guide.orders.items_of(order).map(item => Subject.item(item))
  parts = [
    name_among(guide, :order(order), orders, beside),
    name_among(guide, subject, items, beside),
  ].filter_map(part => part)

  if parts.is_empty() { none } else { parts.join(" · ") }
}

pub fn labeled(text: Str, guide: Guide, subject: Subject) -> Text {
  if label(guide, subject) is some(which) { "{text} · {which}" } else { text }
}

// Whether another of the chat's orders has the same number as the subject's.
pub fn has_twin(guide: Guide, subject: Subject) -> Bool {
  subject.order_id() is some(order)
    and guide.orders.items.any(it => are_namesakes(guide.answers, :order(order), :order(it.order)))
}

fn name_among(guide: Guide, subject: Subject, all: [Subject], beside: Slot?) -> Text? {
  if all.size < 2 { return none }
  place = "{if subject is :item(_) { "Item" } else { "Order" }} {(try all.find(subject)) + 1}"
  name = guide.answers.get(name_slot(subject)) else return place
  has_namesake = all.any(other => are_namesakes(guide.answers, subject, other))
  if beside == name_slot(subject) {
    return if has_namesake { place } else { none }
  }

  if has_namesake { "{name} ({place})" } else { name }
}
