// `a_correction_stays_apart` assumes that a step hasn't used another order's or item's answer. This
// backs that, in drawn chats whose procedure keeps being moved, reworded and copied again.
import ./chat { Chat, Event }
import ./events { assigning, one_of }
import ./plan { Entry, plan }
import ./prepared { damage }
import ./procedure { Procedure, Step }

// The bits of `pick` say whether it's for an item or a whole order, and which blanks its reply has.
fn worded(pick: Int) -> Procedure {
  questions = damage.steps[..1 + pick % 2]
  var reply = Step { id: 20, kind: :say, title: "Reply", wording: "Thanks." }
  for at, question in questions {
    if (pick >> (at + 1)) & 1 == 1 { reply.wording += " [{question.detail()}]" }
  }

  Procedure { ..damage, steps: questions + [reply] }
}

type Act = add | remove | move | reword | answer | correct | send | let_stand

// There are just two answers, so that orders often have the same number, and are cleared away.
fn answers_to(entries: [Entry], pick: Int) -> List<Event> {
  entries.filter_map(it => if it.row.key is :question(slot) {
    Event.answer(slot, "1000{pick / 128}")
  } else {
    none
  })
}

// Presses whichever button would copy the reply.
fn sending(entry: Entry) -> Event {
  if entry.stage == :done { :copy_again(entry.row.key) } else { :carry_out(entry.row.key) }
}

fn events_for(guide: Guide, act: Act, pick: Int) -> List<Event> {
  replies = plan(guide).filter(it => it.is_ready and it.row.step.kind == :say)
  own = one_of(guide.assignments, pick / 16) else return [assigning(worded(pick))]
  match act {
    :add =>
      one_of(guide.destinations(own), pick / 32).map(it => [Event.assign(worded(pick), it)]) else []
    :remove => [:drop(damage.id, own.subject)]
    :move => one_of(guide.destinations(own), pick)
        .map(it => [Event.move(damage.id, own.subject, it)])
      else []
    :reword => [:drop(damage.id, own.subject), :assign(worded(pick), :existing(own.subject))]
    :answer => answers_to(plan(guide).filter(it => it.stage != :done), pick)
    :correct => one_of(answers_to(plan(guide), pick), pick).map(it => [it]) else []
    :send => replies.map(sending)
    :let_stand => replies.map(it => Event.let_stand(it.row.key))
  }
}

fn is_anothers(answer: Subject, step: Subject) -> Bool {
  if answer == :customer or step == :customer { return false }
  answer.order_id() != step.order_id()
    or (answer is :item(first) and step is :item(second) and first.number != second.number)
}

fn check(chat: Chat) {
  for entry in plan(chat.guide).filter(it => it.row.step.kind == :say and it.stage != :to_do) {
    (key, subject) = (entry.row.key, entry.row.subject)
    expect chat.guide.records[key].used.all((slot, _) => not is_anothers(slot.subject, subject))
    for slot in chat.guide.answers.keys().filter(it => is_anothers(it.subject, subject)) {
      expect chat.after(:answer(slot, "another"), 0).guide.changes(key) == chat.guide.changes(key)
    }
  }
}

test "no reply has used another order's or item's answer, however it's moved, reworded or copied" (
  first: u8,
  acts: [(Act, u8); 12],
) {
  set_time_limit(240s)
  opening: List<(Act, u8)> = [
    (:add, first),
    (:answer, 0),
    (:add, 255),
    (:answer, first),
    (:send, 0),
  ]
  var chat = Chat(1, "Maya", 0)
  for (act, pick) in opening + acts[..] {
    for event in events_for(chat.guide, act, pick) { chat.apply(event, 0) }
    check(chat)
  }
}
