// What the agent has vouched for, from one event to the next. The page calls nothing here.
import ./chat { Chat, Event }
import ./turns { Time }
import ./subject { Slot }

// No event vouches for anything, so Save never does. An answer stays vouched for until it changes.
pub proof fn her_word_is_for_one_answer(before: Chat, slot: Slot, event: Event, now: Time) {
  claim if before.after(event, now) returns chat {
    if chat.guide.answers.get(slot) == before.guide.answers.get(slot) {
      chat.vouched.answers.get(slot) == before.vouched.answers.get(slot)
    } else {
      not chat.vouched.answers.has(slot)
    }
  }

  claim if before.after(event, now) returns chat {
    every reply, filled in chat.vouched.replies { before.vouched.replies.get(reply) == filled }
  }
}
