import ./prepared
import ./procedure { Question }
import ./subject { Item }

const second_item = Subject.item(Item { order: 1, number: 2 })
const other_orders_item = Subject.item(Item { order: 3, number: 1 })

// Two items of the first order, and one of another.
fn three_items() -> Guide {
  var guide = Guide("Maya")
  guide.assign(prepared.returns, :existing(:customer))
  expect label(guide, guide.assignments[0].subject) is none
  guide.assign(prepared.returns, :new_item(1))
  expect label(guide, :order(1)) is none and label(guide, second_item) == "Item 2"
  guide.assign(prepared.returns, :new_order)
  guide
}

fn tell(edit guide: Guide, step: Size, subject: Subject, text: Str) {
  guide.answer(Question { step: prepared.returns.steps[step], subject }, text)
}

fn all_labels(guide: Guide) -> List<Text> {
  guide.assignments.filter_map(it => label(guide, it.subject))
}

test "a label goes by position until there's a number or a name" {
  var guide = three_items()
  expect all_labels(guide) == ["Order 1 · Item 1", "Order 1 · Item 2", "Order 2"]
  tell(edit guide, 0, second_item, "48231")
  tell(edit guide, 2, second_item, "lamp")
  expect all_labels(guide) == ["48231 · Item 1", "48231 · lamp", "Order 2"]
  tell(edit guide, 2, guide.assignments[0].subject, "Lamp")
  expect all_labels(guide) == ["48231 · Lamp (Item 1)", "48231 · lamp (Item 2)", "Order 2"]
  expect label(guide, :customer) is none and not has_twin(guide, second_item)
}

test "orders are marked if their numbers differ only in capitals and spaces" {
  (number, is_same) =
    each(("ab1001", true), (" A b\t10 01", true), ("AB-1001", false), ("AB 10012", false))
  var guide = three_items()
  tell(edit guide, 0, second_item, "AB 1001")
  expect not has_twin(guide, second_item)
  tell(edit guide, 0, other_orders_item, number)
  expect [second_item, :order(1), other_orders_item].all(it => has_twin(guide, it) == is_same)
  expect not has_twin(guide, :customer)
}

fn beside(guide: Guide, detail: Text, subject: Subject) -> Text? {
  label(guide, subject, beside: Slot { detail, subject })
}

test "a label doesn't repeat the number or the name that it's beside" {
  var guide = three_items()
  expect beside(guide, "order number", :order(1)) == "Order 1"
  expect beside(guide, "item", second_item) == "Order 1 · Item 2"
  tell(edit guide, 0, second_item, "48231")
  tell(edit guide, 2, second_item, "lamp")
  expect beside(guide, "order number", :order(1)) is none
  expect beside(guide, "item", second_item) == "48231"
  expect beside(guide, "tracking number", :order(1)) == "48231"
  expect beside(guide, "remedy", second_item) == "48231 · lamp"

  // Namesakes are still told apart.
  tell(edit guide, 0, other_orders_item, "48231")
  tell(edit guide, 2, guide.assignments[0].subject, "Lamp")
  expect beside(guide, "order number", :order(1)) == "Order 1"
  expect beside(guide, "item", second_item) == "48231 (Order 1) · Item 2"
}
