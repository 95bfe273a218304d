const wave = Step { id: 0, kind: :say, title: "Wave", wording: "Hello, [name]!" }

test "a new procedure and its steps get ids that have never been used" {
  var shelf = Shelf()
  var draft = Procedure { ..shelf.blank(), title: "Greet" }
  expect draft.color == :orange and not shelf.save(draft)
  for _ in 0..2 { add_step(edit draft, wave) }
  expect shelf.save(draft)

  draft = shelf.procedures[6]
  expect draft.id == 101 and draft.steps.map(step => step.id) == [102, 103]
  _ = draft.steps.pop()
  add_step(edit draft, wave)
  expect shelf.save(draft) and shelf.procedures.size == 7
  expect shelf.procedures[6].steps.map(step => step.id) == [102, 104]
}

test "each question is offered for sharing once" {
  expect Shelf().questions().map(step => step.title) == [
    "Order number", "Email", "Item", "Remedy", "Refund amount", "Address", "Tracking number",
    "Parcel status", "Damage", "Packing status",
  ]
}

test "each prepared question is about the customer, an order or an item" {
  about = Scope.all.map(
    scope => Shelf().questions().filter(it => it.scope == scope).map(it => it.title).join(", ")
  )
  expect about == [
    "Email, Address",
    "Order number, Tracking number, Parcel status, Packing status",
    "Item, Remedy, Refund amount, Damage",
  ]
}

test "the prepared procedures agree on the questions that they share" {
  for procedure in prepared.all { expect Shelf().shared_changes(procedure) == [] }
}

test "another tick is saved in every procedure that has the question, once that's accepted" {
  var shelf = Shelf(), draft = prepared.sign_in
  draft.steps[0] = Step { ..draft.steps[0], wording: "Your email?", is_ticked: false }
  changes = shelf.shared_changes(draft)
  expect changes.map(it => it.procedures.join(", "))
    == ["Return an item, Change an address, Cancel an order"]
  expect not shelf.save(draft) and shelf == Shelf()

  expect shelf.save(draft, accepted: changes)
  var expected = prepared.all
  for at in [0, 1, 4] { expected[at].steps[1].is_ticked = false }
  expected[5] = draft
  expect shelf.procedures == expected
}

test "the same choices in another order change no other procedure" {
  var shelf = Shelf(), draft = prepared.returns
  draft.steps[3].choices.reverse()
  expect shelf.save(draft) and shelf.others(draft.id) == Shelf().others(draft.id)
}

type Edit = toggle_tick | set_scope(Scope) | toggle_choice(u8) | depend_on(u8) | duplicate | delete

const remedies: List<Text> = ["Refund", "Replacement", "Store credit", "Repair"]

test "whatever is saved, the procedures agree and have no problems" (edits: [(u8, u8, Edit); 8]) {
  set_time_limit(120s)
  var shelf = Shelf { procedures: [prepared.returns, prepared.damage], next_id: 100 }
  for turn, (which, place, change) in edits {
    var draft = copy shelf.procedures[Int(which) % shelf.procedures.size]
    step = Int(place) % draft.steps.size
    match change {
      :toggle_tick => draft.steps[step].is_ticked = not draft.steps[step].is_ticked
      :set_scope(scope) => draft.steps[step].scope = scope
      :toggle_choice(pick) => {
        edit choices = draft.steps[3].choices
        choice = remedies[pick % 4]
        if choices.has(choice) { choices.retain(it => it != choice) } else { choices.push(choice) }
      }
      :depend_on(pick) => for edit it in draft.steps {
        if edit it.only_if is some(condition) { condition.choice = remedies[pick % 4] }
      }
      :duplicate => draft = Procedure { ..draft, id: unsaved_id, title: "Copy {turn}" }
      :delete => if shelf.procedures.size > 2 { shelf.remove(draft.id) }
    }

    has_problems = not shelf.problems(draft).is_empty()
    if change != :delete {
      expect shelf.save(draft, accepted: shelf.shared_changes(draft)) == not has_problems
    }

    for saved in shelf.procedures {
      expect shelf.problems(saved) == [] and shelf.shared_changes(saved) == []
    }
  }
}
