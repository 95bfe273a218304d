// Every move and removal that's offered in a drawn chat, against what it must never do. The answers
// come from a short list, so that orders often have the same number.
import ./assignment { Assignment }
import ./chat { Chat, Event }
import ./events { one_of }
import ./guide { Stage }
import ./orders { Target }
import ./plan { plan }
import ./prepared
import ./promise { Promise }

type Act = add | add_order | add_item | remove | move | answer | work

const procedures = [prepared.parcel, prepared.cancel, prepared.damage, prepared.returns]

// Two orders, with some work done for the first.
const opening: List<(Act, u8)> = [(:add, 0), (:work, 1), (:add_order, 1)]

fn moving(own: Assignment, target: Target) -> Event { :move(own.procedure.id, own.subject, target) }

fn choices(chat: Chat, act: Act, pick: Int) -> List<Event> {
  guide = chat.guide
  match act {
    :add => guide.offers(procedures).map(it => Event.assign(it.procedure, :existing(it.subject)))
    :add_order => procedures.map(it => Event.assign(it, :new_order))
    :add_item => guide.orders.ids().map(it => Event.assign(prepared.damage, :new_item(it)))
    :remove => guide.assignments.map(it => Event.drop(it.procedure.id, it.subject))
    :move => guide.assignments.flat_map(own => guide.destinations(own).map(it => moving(own, it)))
    :answer | :work => plan(guide)
      .filter(it => if act == :work { it.is_actionable() } else { it.row.step.kind.is_question })
      .map(it => match it.row.key {
        :question(slot) if act == :answer or pick % 4 != 0 =>
          Event.answer(slot, it.row.step.choices.get(pick / 128) else "1000{pick / 128}")
        else => if it.stage == :obsolete { :take_back(it.row.key) } else { :carry_out(it.row.key) }
      })
  }
}

fn drawn(acts: [(Act, u8)]) -> Chat {
  var chat = Chat(1, "Maya", 0)
  for (act, pick) in acts {
    for _ in 0..if act == :work { 4 } else { 1 } {
      chat.apply(one_of(choices(chat, act, pick), pick) else break, 0)
    }
  }

  chat
}

// The steps of one procedure, as the agent sees them.
fn Chat.thread(self, at: Size) -> List<(Text, Stage)> {
  plan(@guide)
    .filter(it => it.row.threads.has(at))
    .map(it => (it.row.step.title, it.stage))
    .sorted_by(it => copy it.0)
}

// The replies and tasks of one procedure that are at a stage, each as it reads now.
fn Chat.work_at(self, at: Size, stages: [Stage]) -> List<(Int, Text)> {
  plan(@guide)
    .filter(
      it => it.row.threads == [at] and not it.row.step.kind.is_question and stages.has(it.stage)
    )
    .map(it => (it.row.step.id, @filled(it.row.step.full_wording(), it.row.subject)))
}

fn check_move(before: Chat, at: Size, target: Target) {
  own = before.guide.assignments[at]
  chat = before.after(moving(own, target), 0)
  moved = chat.guide.assignments[at]
  expect moved.subject != own.subject
  expect chat.guide.assignments.map(it => it.procedure)
    == before.guide.assignments.map(it => it.procedure)
  for other in 0..chat.guide.assignments.size {
    expect other == at or chat.thread(other) == before.thread(other)
  }

  expect chat.promises.map(it => (it.due, it.kept)) == before.promises.map(it => (it.due, it.kept))

  // No work is lost or made up, and none passes as done in words that it wasn't done in.
  begun: List<Stage> = [:done, :reopened, :obsolete]
  expect chat.work_at(at, begun).map(it => it.0) == before.work_at(at, begun).map(it => it.0)
  for (id, text) in before.work_at(at, [:done]) {
    expect chat.work_at(at, [:done]).all(it => it.0 != id or it.1 == text)
  }

  // No answer is lost but a number that's still known for another order, and each order is in use.
  for slot, text in before.guide.answers {
    expect chat.guide.answers.get(slot) == text
      or (slot.detail == "order number"
        and chat.guide.answers.any((other, same) => other.detail == slot.detail and same == text))
  }

  for order in chat.guide.orders.ids() {
    own_answers = chat.guide.answers.filter((slot, _) => slot.subject.order_id() == order)
    expect chat.guide.assignments.any(it => it.subject.order_id() == order)
      or own_answers.any((slot, text) => {
        slot.detail != "order number"
          or chat.guide.answers.count((other, same) => other.detail == slot.detail and same == text)
            == 1
      })
  }

  back = Target.existing(own.subject)
  if chat.guide.destinations(moved).has(back) {
    returned = chat.after(moving(moved, back), 0)
    expect returned.thread(at) == before.thread(at)
    for place, was in before.promises {
      has_gone = was.topic is some(topic) and not returned.guide.orders.has(topic.subject)
      expect has_gone or returned.promises[place].topic == was.topic
    }
  }
}

test "a move leaves the other procedures and the promises alone, and can be undone" (
  acts: [(Act, u8); 10],
) {
  set_time_limit(240s)
  chat = drawn(opening + acts[..])
  for at, own in chat.guide.assignments {
    for target in chat.guide.destinations(own) { check_move(chat, at, target) }
  }
}

fn Chat.number_for(self, promise: Promise) -> Text? {
  @guide.answers_for(try promise.topic?.subject).get("order number")
}

// Whether the promise is kept once its procedure is there, and has sent whatever it has to.
fn Chat.can_keep(self, at: Size) -> Bool {
  topic = @promises[at].topic else panic("only procedures make promises here")
  procedure =
    procedures.first_where(it => it.title == topic.title) else panic("there's no such one")
  var chat = @after(:assign(procedure, :existing(topic.subject)), 0)
  thread = chat.guide.assignments.find_where(it => it.repeats(Assignment {
    procedure,
    subject: topic.subject,
  })) else return false

  // The order that a countdown passes to may have had all of its replies, so the last is sent anew.
  own = plan(chat.guide).filter(it => it.row.threads.has(thread))
  if own.all(it => it.stage == :done) { chat.apply(:take_back(own[own.size - 1].row.key), 0) }

  for _ in 0..40 {
    if not chat.promises[at].is_open() { return true }
    entry = plan(chat.guide).first_where(it => it.row.threads.has(thread) and it.stage != :done)
      else break
    chat.apply(
      match entry.row.key {
        :question(slot) => :answer(slot, entry.row.step.choices.first() else "10000")
        key if entry.stage == :obsolete => :take_back(key)
        key => :carry_out(key)
      },
      0,
    )
  }

  not chat.promises[at].is_open()
}

test "after any removal, each countdown has its time and its order's number, and can be kept" (
  acts: [(Act, u8); 6],
) {
  set_time_limit(240s)
  var before = drawn(opening + acts[..])
  for own in copy before.guide.assignments {
    chat = before.after(:drop(own.procedure.id, own.subject), 0)
    expect chat.promises.map(it => (it.due, it.kept))
      == before.promises.map(it => (it.due, it.kept))
    for at, promise in chat.promises {
      if not promise.is_open() { continue }
      expect chat.number_for(promise) == before.number_for(before.promises[at])
      expect chat.can_keep(at)
    }

    before = chat
  }
}
