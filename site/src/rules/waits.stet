// Time spent waiting for the customer is never the agent's delay. These lemmas follow one wait from
// the question that begins it. Nothing here runs.
import ./chat { Chat, Event }
import ./turns { Time }
import ./wording { Detail }

// Putting a question hands the turn over, and so does putting a reopened one again.
pub proof fn a_question_hands_over(before: Chat, event: Event, now: Time) {
  require before.step_done_by(event) is some(step) and step.kind == :ask
  claim if before.after(event, now) returns chat { chat.turns.party == :customer }

  if before.after(event, now) returns chat and before.step_done_by(event) is some(step) {
    chat.guide.a_question_out_is_awaited(step.detail())
  }
}

// A question counts as put until it's answered, even if a correction reopens it meanwhile.
pub proof fn a_question_stays_put(before: Chat, detail: Detail, event: Event, now: Time) {
  require before.guide.is_unanswered(:question(detail))
  claim if before.after(event, now) returns chat {
    chat.guide.is_unanswered(:question(detail))
      or (event is :answer(answered, _) and answered == detail)
  }
}

// Once she has written, it's the customer's turn for as long as a question is out, whatever else
// she does. It ends only if they write, or the question is corrected or removed.
pub proof fn a_wait_goes_on(before: Chat, detail: Detail, event: Event, now: Time) {
  require before.guide.is_out(detail) and not before.customer_wrote_last()
  require event is not :customer_wrote and not before.is_answered_by(event)
  require not before.is_withdrawn_by(detail, event)
  claim if before.after(event, now) returns chat {
    chat.turns.party == :customer and chat.guide.is_out(detail) and not chat.customer_wrote_last()
  }

  if before.after(event, now) returns chat { chat.guide.a_question_out_is_awaited(detail) }
}

// A wait that she began by hand ends only if the customer writes, or she sends a step's reply,
// makes a promise, adds a procedure or reopens steps.
pub proof fn a_wait_by_hand_goes_on(before: Chat, event: Event, now: Time) {
  require before.last_word == :agent_asked
  require event is not (:customer_wrote | :promise(_, _) | :assign(_))
  require not before.is_answered_by(event)
  require not (before.step_done_by(event) is some(step) and step.kind.is_sent)
  claim if before.after(event, now) returns chat {
    (chat.turns.party == :customer and chat.last_word == :agent_asked)
      or (event is :answer(_, _) and chat.steps_reopened() > before.steps_reopened())
  }
}
