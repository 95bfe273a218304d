// Time spent waiting for the customer is never the agent's delay. These lemmas follow one wait from
// the question that begins it. Nothing here runs.
import ./chat { Chat, Event }
import ./turns { Time }

// Putting a question hands the turn over, and so does putting a reopened one again.
pub proof fn a_question_hands_over(before: Chat, event: Event, now: Time) {
  require before.step_done_by(event) is some(step) and step.kind == :ask
  claim if before.after(event, now) returns chat { chat.turns.party == :customer }

  if before.after(event, now) returns chat and before.step_done_by(event) is some(step) {
    chat.guide.a_question_out_is_awaited(step.detail())
  }
}
