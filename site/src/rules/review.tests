import ./events { answering, assigning, dropping }
import ./chat { Chat }
import ./plan { plan }
import ./prepared
import ./samples { order, parcel, remedy, returns }

fn messages(steps: [Step], others: [Procedure] = []) -> List<Text> {
  problems(Procedure { ..returns, steps }, others).map(problem => problem.message)
}

test "the prepared procedures have no problems" {
  for procedure in prepared.all {
    expect problems(procedure, prepared.all.filter(other => other.id != procedure.id)) == []
  }
}

test "a blank or a condition needs an earlier question" {
  pay = returns.steps[2]
  expect messages([order, remedy, pay]) == []
  expect messages([remedy, pay, order]) == ["No earlier step is sure to have found out [order]."]
  expect messages([order, pay, remedy]) == ["No earlier step offers “Refund” for remedy."]
}

test "a second wording's blanks need an earlier question too" {
  again = Step { ..remedy, second_wording: "And for [order]?" }
  expect messages([order, again]) == []
  expect messages([again, order]) == ["No earlier step is sure to have found out [order]."]
}

test "a question that may be skipped serves only the steps that are skipped with it" {
  (maybe_order, pay) = (Step { ..order, only_if: returns.steps[2].only_if }, returns.steps[2])
  expect messages([remedy, maybe_order, pay]) == []
  expect messages([remedy, maybe_order, Step { ..pay, only_if: none }]).size == 1
}

test "a shared question has to be found out in the same way everywhere" {
  expect messages([Step { ..order, wording: "Your order?" }], others: [parcel]) == []
  expect messages([Step { ..order, kind: :look_up }], others: [parcel])
    == ["“Parcel” finds this out in another way. Match it, or choose another name."]
}

test "a choice can't be removed while another procedure depends on it" {
  others = [Procedure { ..returns, title: "Damage" }, Procedure { ..returns, title: "Lost" }]
  expect messages([Step { ..remedy, choices: ["Refund", "Credit"] }], others: others) == []
  for choices in [remedy.choices[1..] + ["Credit"], []] {
    expect messages([Step { ..remedy, choices }], others: others) == [
      "“Damage” has a step that depends on “Refund”. “Lost” has a step that depends on “Refund”. Change that first, or keep the choice.",
    ]
  }
}

test "other slips are each explained" {
  expect messages([]) == ["Add at least one step."]
  expect messages([order], others: [returns]) == ["Another procedure has this title."]
  expect messages([order, order]) == ["An earlier step already finds this out."]
  expect messages([Step { ..order, title: " " }]) == ["Give this step a name."]
  expect messages([Step { ..order, choices: ["Yes"] }]) == ["Offer at least two choices, or none."]
  for step in [
    Step { ..order, title: "NAME" },
    Step { ..order, title: "a]" },
    Step { ..order, kind: :promise },
  ] {
    expect messages([step]).size == 1
  }
}

type Move = assign(u8) | drop(u8) | answer(row: u8, text: u8) | advance

// Does the first thing that's left, and returns false if there's nothing.
fn advance(edit chat: Chat) -> Bool {
  entry = plan(chat.guide).first_where(it => it.stage != :done) else return false
  (key, step) = (entry.row.key, entry.row.step)
  expect entry.is_actionable() or entry.stage == :awaiting
  if entry.stage == :obsolete {
    chat.apply(:take_back(key), 0)
  } else if step.kind.is_question {
    chat.apply(answering(step.detail(), step.choices.first() else "text"), 0)
  } else {
    chat.apply(:carry_out(key), 0)
  }

  true
}

test "any mix of procedures and corrections can be worked to the end" (moves: List<Move>) {
  set_time_limit(120s)
  var chat = Chat(1, "Maya", 0)
  for move in moves {
    questions = chat.guide.rows().map(row => row.step).filter(step => step.kind.is_question)
    match move {
      :assign(n) => chat.apply(assigning(prepared.all[n % 6]), 0)
      :drop(n) => chat.apply(dropping(prepared.all[n % 6]), 0)
      :answer(n, text) => if not questions.is_empty() {
        question = questions[Int(n) % questions.size]
        chat.apply(answering(question.detail(), question.choices.get(text % 2) else "{text}"), 0)
      }
      :advance => _ = advance(edit chat)
    }
  }

  var steps = 0
  while advance(edit chat) {
    steps += 1
    expect steps < 100
  }
}
