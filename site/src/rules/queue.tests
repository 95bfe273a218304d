import ./events { answering, assigning, chat_after, dropping, question_key }
import ./plan { Entry, plan }
import ./procedure { Procedure, Step }
import ./samples { parcel, returns }

fn order(chats: [Chat], now: Time) -> List<Int> { queue(chats, now).map(place => place.chat) }

test "a promise overtakes a waiting customer half a minute before it's due" {
  chats = [chat_after([:promise(none, 2)]), Chat(2, "Ben", 10)]
  expect order(chats, 89) == [2, 1]
  expect order(chats, 90) == [1, 2]
}

test "the promise that's due first comes first, whichever was made first" {
  chats = [chat_after([:promise(none, 5)]), Chat(2, "Ben", 0).after(:promise(none, 1), 20)]
  expect order(chats, 21) == [2, 1]
  expect order(chats, 1000) == [2, 1]
}

test "the longest wait comes first, and a tie goes to the older chat" {
  expect order([Chat(1, "Maya", 30), Chat(2, "Ben", 10), Chat(3, "Ola", 10)], 40) == [2, 3, 1]
}

test "a customer who writes during a promise is owed a reply" {
  chat = chat_after([:promise(none, 5)]).after(:customer_wrote, 20)
  expect place_of(chat, 25) == Place { chat: 1, need: :reply, time: 20 }
}

test "nobody is next until a quiet customer needs a nudge" {
  chats = [Chat(1, "Maya", 0).after(:agent_asked, 10)]
  expect up_next([], 0) is none
  expect up_next(chats, 189) is none
  expect up_next(chats, 190) == Place { chat: 1, need: :nudge, time: 10 }
}

test "a promise that has been kept no longer counts" {
  chat = chat_after([:promise(none, 1)]).after(:check_back(none), 30).after(:agent_asked, 31)
  expect up_next([chat], 100) is none
}

const gift = Procedure {
  ..parcel,
  id: 3,
  title: "Gift",
  steps: [
    Step { id: 1, kind: :ask, title: "Message", wording: "What should it say?" },
    Step { id: 2, kind: :task, title: "Print", wording: "Print [message]." },
    Step { id: 3, kind: :ask, title: "Paper", wording: "Which paper?" },
  ],
}

const survey = Procedure {
  ..parcel,
  id: 4,
  title: "Survey",
  steps: [Step { id: 1, kind: :ask, title: "Rating", wording: "How was it, [name]?" }],
}

const offered: List<Procedure> = [returns, gift, survey, parcel]

type Move =
  | work
  | answer_question
  | enter_detail
  | undo
  | toggle_procedure
  | press_agent
  | press_customer
  | promise
  | check_back

fn buttons(entry: Entry) -> List<Event> {
  key = entry.row.key
  match entry.stage {
    :obsolete => [:take_back(key)]
    :reopened => [:let_stand(key), :carry_out(key)]
    else => [:carry_out(key)]
  }
}

fn answers(detail: Text) -> List<Event> {
  [answering(detail, "Refund"), answering(detail, "Exchange")]
}

// What the agent could do on the page for this move. `put` has the questions that she has put.
fn choices(chat: Chat, move: Move, put: Set<Text>) -> List<Event> {
  entries = plan(chat.guide)
  questions = entries.map(it => it.row.step).filter(it => it.kind.is_question)
  details = questions.map(it => it.detail())
  match move {
    :work => entries.filter(it => it.is_actionable()).flat_map(buttons)
    :answer_question => details.filter(it => put.has(it)).map(it => answering(it, "Refund"))
    :enter_detail => (details + ["name"]).flat_map(answers)
    :undo => entries.filter(it => it.stage == :done).map(it => Event.take_back(it.row.key))
    :toggle_procedure => offered.map(it => if chat.guide.openings(it).is_empty() {
      dropping(it)
    } else {
      assigning(it)
    })
    :press_agent => [:customer_wrote]
    :press_customer => [:agent_asked]
    :promise => [:promise(none, 5)]
    :check_back => [:check_back(none)]
  }
}

// What last happened in the conversation itself, as the test keeps track of it.
type Latest = message | answer | reply | own_question

test "whatever the agent does, the right side is waiting" (moves: List<(Move, u8, u8)>) {
  var chat =
    chat_after([assigning(returns), assigning(gift), assigning(survey), answering("order", "1001")])

  var put = Set.of<Text>(["remedy", "message", "rating"]), latest = Latest.reply, now = 0
  var last_answer: Int? = none
  for detail in put { chat.apply(:carry_out(question_key(detail)), 0) }

  for (move, pick, seconds) in moves {
    events = choices(chat, move, put)
    if events.is_empty() { continue }
    event = events[pick % events.size]
    now += seconds
    before = copy chat
    chat.apply(event, now)

    var is_answer = false
    match event {
      :customer_wrote => latest = :message
      :agent_asked => latest = :own_question
      :promise(_, _) => latest = :reply
      :check_back(_) => if latest != :own_question { latest = :reply }
      :assign(_, _) => if latest == :own_question { latest = :reply }
      :carry_out(key) => if before.entry(key)?.row.step is some(step) and step.kind.is_sent {
        latest = :reply
        if step.kind == :ask { put.add(step.detail()) }
      }
      :answer(slot, _) => {
        detail = slot.detail
        is_first = before.question(slot)?.step.kind == :ask and not before.guide.answers.has(slot)
        is_answer = put.has(detail) or (is_first and latest == :own_question)
        put.swap_remove(detail)
        if is_answer or is_first { last_answer = now }
        if is_answer {
          latest = :answer
        } else if latest == :own_question and chat.steps_reopened() > before.steps_reopened() {
          latest = :reply
        }
      }
      else => {}
    }

    can_work = plan(chat.guide).any(entry => entry.is_actionable())
    is_asking = plan(chat.guide).any(entry => entry.stage == :awaiting)
    is_owed = latest == :message or (latest == :answer and (can_work or not is_asking))
    is_theirs = not is_owed and (is_asking or latest == :own_question)
    expect chat.turns.time_of(:agent, now + 60) - before.turns.time_of(:agent, now)
      == if is_theirs { 0 } else { 60 }

    place = place_of(chat, now)
    if is_owed {
      expect up_next([chat], now)?.need is some(:reply | :promise_due)
    }

    if is_theirs { expect place.need != :reply }
    if is_answer and place.need is :reply | :nothing {
      was_waiting = before.turns.party == :agent
      expect place.time == if is_owed and was_waiting { before.waiting_since() } else { now }
    }

    if last_answer is some(time) and now < time + 180 {
      expect place_of(chat, time + 179).need != :nudge
    }
  }
}
