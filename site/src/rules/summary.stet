// What the Shift screen has of a chat once it's wrapped up: a name and some figures, and none of
// the answers.
import ./chat { Chat }
import ./turns { Time }
import ./weave

pub data Summary {
  key id: Int,
  name: Text,
  procedures: List<Text>,
  agent_time: Int,
  customer_time: Int,
  promises: Int,
  promises_on_time: Int,
  repeats_saved: Int,
}

pub fn summarize(chat: Chat, now: Time) -> Summary {
  claim result.agent_time == chat.turns.time_of(:agent, now)
  claim result.customer_time == chat.turns.time_of(:customer, now)

  answered = chat.guide.rows().filter(row => chat.guide.stage(row) == :done)
  Summary {
    id: chat.id,
    name: chat.name(),
    procedures: chat.guide.assignments.map(it => it.procedure.title),
    agent_time: chat.turns.time_of(:agent, now),
    customer_time: chat.turns.time_of(:customer, now),
    promises: chat.promises.size,
    // One that's still open as the chat ends was never kept.
    promises_on_time: chat.promises.count(
      it => not it.is_open() and it.lateness(chat.turns, now) == 0
    ),
    repeats_saved: weave.repeats_saved(answered),
  }
}
