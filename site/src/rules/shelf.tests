const wave = Step { id: 0, kind: :say, title: "Wave", wording: "Hello, [name]!" }

test "a new procedure and its steps get ids that have never been used" {
  var shelf = Shelf()
  var draft = Procedure { ..shelf.blank(), title: "Greet" }
  expect draft.color == :orange and not shelf.save(draft)
  for _ in 0..2 { add_step(edit draft, wave) }
  expect shelf.save(draft)

  draft = shelf.procedures[6]
  expect draft.id == 101 and draft.steps.map(step => step.id) == [102, 103]
  _ = draft.steps.pop()
  add_step(edit draft, wave)
  expect shelf.save(draft) and shelf.procedures.size == 7
  expect shelf.procedures[6].steps.map(step => step.id) == [102, 104]
}

test "each question is offered for sharing once" {
  expect Shelf().questions().map(step => step.title) == [
    "Order number", "Email", "Item", "Remedy", "Refund amount", "Address", "Tracking number",
    "Parcel status", "Damage", "Packing status",
  ]
}
