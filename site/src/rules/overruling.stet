// What the agent has vouched for, from one event to the next. The page calls nothing here.
import ./chat { Chat, Event }
import ./turns { Time }
import ./wording { Detail }

// No event vouches for anything, so Save never does. An answer stays vouched for until it changes.
pub proof fn her_word_is_for_one_answer(before: Chat, detail: Detail, event: Event, now: Time) {
  claim if before.after(event, now) returns chat {
    if chat.guide.answers.get(detail) == before.guide.answers.get(detail) {
      chat.vouched.answers.get(detail) == before.vouched.answers.get(detail)
    } else {
      not chat.vouched.answers.has(detail)
    }
  }

  claim if before.after(event, now) returns chat {
    every text, filled in chat.vouched.replies { before.vouched.replies.get(text) == filled }
  }
}
