// What a question is about: the customer, one of their orders, or an item of an order.
import ./wording { Detail }

pub table Scope | label: Str {
  customer      | "the customer"
  order         | "an order"
  item          | "an item"
}

// What a question is about until the agent says otherwise. Asking again for each item is safer than
// a wrong answer.
pub fn usual_scope(detail: Detail) -> Scope {
  match detail {
    "name" | "email" | "address" => :customer
    "order number" | "tracking number" | "parcel status" | "packing status" => :order
    else => :item
  }
}
