import ./prepared
import ./shelf { Shelf }

// The six prepared procedures, and Gift wrap, which asks for an Item and a Paper.
const saved_shelf: [u8] = embed "../golden/one_order_shelf.json"

test "procedures that were saved with no scopes or second wordings get the usual ones" {
  shelf = json.decode_saved<Shelf>(saved_shelf)
  expect shelf.procedures[..6] == prepared.all
  expect shelf.procedures[6].steps.all(step => step.scope == :item and step.second_wording == "")
}
