// Nothing that happens in a chat ends an answer's guard. The page calls nothing here.
import ./chat { Chat, Event }
import ./names { squeezed }
import ./subject { Slot }
import ./turns { Time }

// An answer that has a lock still has one after any event, even a correction. If it's a doubled
// order number that goes, the same number has a lock in another order.
pub proof fn a_lock_stays(before: Chat, slot: Slot, event: Event, now: Time) {
  require before.guide.answers.has(slot) and before.guide.is_ticked(slot)
  claim if before.after(event, now) returns chat {
    if chat.guide.answers.has(slot) {
      chat.guide.is_ticked(slot)
    } else {
      any other, text in chat.guide.answers {
        other.detail == slot.detail
          and squeezed(text) == squeezed(before.guide.answers[slot])
          and chat.guide.is_ticked(other)
      }
    }
  }
}
