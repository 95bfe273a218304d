// What the agent has overruled, from one event to the next. The page calls nothing here.
import ./chat { Chat, Event }
import ./turns { Time }
import ./subject { Slot }

// No event overrules anything, so Save never does. An answer stays overruled until it changes.
pub proof fn overruling_covers_one_answer(before: Chat, slot: Slot, event: Event, now: Time) {
  claim if before.after(event, now) returns chat {
    if chat.guide.answers.get(slot) == before.guide.answers.get(slot) {
      chat.overruled.answers.get(slot) == before.overruled.answers.get(slot)
    } else {
      not chat.overruled.answers.has(slot)
    }
  }

  claim if before.after(event, now) returns chat {
    every reply, filled in chat.overruled.replies { before.overruled.replies.get(reply) == filled }
  }
}

// Entering one answer leaves the others overruled or not, as they were.
pub proof fn an_answer_leaves_the_others(before: Chat, slot: Slot, text: Text, now: Time) {
  claim if before.after(:answer(slot, text), now) returns chat {
    every other: Slot {
      other == slot or chat.overruled.answers.get(other) == before.overruled.answers.get(other)
    }
  }
}
