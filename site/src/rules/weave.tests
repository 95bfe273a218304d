import ./assignment { assignment_for }

type Topic = order | email | address

// A topic stands for a question about it, and none for a task.
fn procedure_of(id: Int, topics: [Topic?]) -> Assignment {
  steps = List.filled_by(topics.size, at => match topics[at] {
    some(topic) => Step { id: at, kind: :ask, title: topic.name, wording: "" }
    none => Step { id: at, kind: :task, title: "task {id}.{at}", wording: "" }
  })

  assignment_for(Procedure { id, title: "", color: :blue, steps })
}

test "a shared question is asked where it's first needed, for all who need it" {
  rows = weave(strands([
    procedure_of(1, [:order, none, :email]),
    procedure_of(2, [:email, :address, none]),
    procedure_of(3, [:address, :order]),
  ]))

  expect rows.map(row => row.step.title) == ["order", "task 1.1", "email", "address", "task 2.2"]
  expect rows.map(row => row.threads.map(it => "{it}").join("")) == ["02", "0", "01", "12", "1"]
  expect repeats_saved(rows) == 3
}

test "questions whose names differ only in capitals are one question" {
  var second = procedure_of(2, [:order])
  second.procedure.steps[0].title = " ORDER "
  expect weave(strands([procedure_of(1, [:order]), second])).size == 1
}

test "a task comes after every step that's before it in its procedure" (lists: List<List<Topic?>>) {
  procedures = List.filled_by(lists.size, id => procedure_of(id, lists[id]))
  keys = weave(strands(procedures)).map(row => row.key)
  for assignment in procedures {
    procedure = assignment.procedure
    places =
      procedure.steps.map(step => keys.find(key_of(assignment, step)) else panic("it's lost"))
    for at, step in procedure.steps {
      if step.kind == :task { expect places[..at].all(place => place < places[at]) }
    }
  }
}
