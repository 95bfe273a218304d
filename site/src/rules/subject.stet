// What a question is about: the customer, one of their orders, or an item of an order.
import ./wording { Detail }

pub table Scope | label: Str {
  customer      | "the customer"
  order         | "an order"
  item          | "an item"
}

// What a question is about until the agent says otherwise. Asking again for each item is safer than
// a wrong answer.
pub fn usual_scope(detail: Detail) -> Scope {
  match detail {
    "name" | "email" | "address" => :customer
    "order number" | "tracking number" | "parcel status" | "packing status" => :order
    else => :item
  }
}

// `order` is the order's id in its chat, and `number` is the item's in that order. Both begin at 1.
pub data Item { order: Int, number: Int }

pub const first_item = Item { order: 1, number: 1 }

pub type Subject = customer | order(Int) | item(Item)

// Whether `other` is this very subject, or a part of it.
pub fn Subject.covers(self, other: Subject) -> Bool {
  match self {
    :customer => true
    :order(order) => other.order_id() == order
    :item(_) => other == self
  }
}

pub fn Subject.overlaps(self, other: Subject) -> Bool { @covers(other) or other.covers(self) }

pub fn Subject.order_id(self) -> Int? {
  match self {
    :customer => none
    :order(order) => order
    :item(item) => item.order
  }
}

// The order or the customer that this is a part of. It's never made narrower.
pub fn Subject.widened(self, scope: Scope) -> Subject {
  claim result.covers(self)

  if scope == :customer { return :customer }
  if scope == :order and self is :item(item) { :order(item.order) } else { self }
}

// What's done for a subject is filed under this, so that it's still found if an edit has made its
// procedure wider or narrower.
pub fn Subject.filed_under(self) -> Item {
  match self {
    :customer => first_item
    :order(order) => Item { order, number: 1 }
    :item(item) => item
  }
}

// Where one answer goes, such as the tracking number of the second order.
pub data Slot { detail: Detail, subject: Subject }

// The same detail of the other item, or of its order. Doing this twice undoes it.
pub fn Slot.traded(self, a: Item, b: Item) -> Slot {
  claim result.detail == @detail
  claim result.subject.covers(:item(b)) == @subject.covers(:item(a))

  subject: Subject = match @subject {
    :order(order) if order == a.order => :order(b.order)
    :order(order) if order == b.order => :order(a.order)
    :item(item) if item == a => :item(b)
    :item(item) if item == b => :item(a)
    else => @subject
  }

  Slot { detail: @detail, subject }
}

// The slot that a detail usually has in a chat's first order and item.
pub fn first_slot(detail: Detail) -> Slot {
  Slot { detail, subject: Subject.item(first_item).widened(usual_scope(detail)) }
}
