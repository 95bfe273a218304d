// Time spent waiting for the customer is never the agent's delay. These lemmas follow one wait from
// the question that begins it to long after it's over. The page calls nothing here.
import ./chat { Chat, Event }
import ./promise { Promise }
import ./turns { Time, Turns }
import ./subject { Slot }

// Putting a question hands the turn over, and so does putting a reopened one again.
pub proof fn a_question_hands_over(before: Chat, event: Event, now: Time) {
  require before.step_done_by(event) is some(row) and row.step.kind == :ask
  claim if before.after(event, now) returns chat { chat.turns.party == :customer }

  if before.after(event, now) returns chat
      and before.step_done_by(event) is some(row)
      and row.key is :question(slot) {
    chat.guide.a_question_out_is_awaited(slot)
  }
}

// Repeating a question that's out hands the turn over too, whoever wrote last. If the customer had
// it already, their wait goes on from when it began.
pub proof fn a_repeat_hands_over(before: Chat, slot: Slot, now: Time) {
  require before.guide.is_out(slot)
  claim if before.after(:copy_again(:question(slot)), now) returns chat {
    chat.turns.party == :customer
      and chat.guide.is_out(slot)
      and not chat.customer_wrote_last()
      and (before.turns.party == :agent or chat.quiet_since() == before.quiet_since())
  }

  before.guide.a_question_out_is_awaited(slot)
  if before.after(:copy_again(:question(slot)), now) returns chat {
    chat.guide.a_question_out_is_awaited(slot)
  }
}

// A question counts as put until it's answered, even if a correction reopens it meanwhile.
pub proof fn a_question_stays_put(before: Chat, slot: Slot, event: Event, now: Time) {
  require before.guide.is_unanswered(:question(slot))
  claim if before.after(event, now) returns chat {
    chat.guide.is_unanswered(:question(slot))
      or (event is :answer(answered, _) and answered == slot)
  }
}

// Once she has written, it's the customer's turn for as long as a question is out, whatever else
// she does. It ends only if they write, or the question is corrected, removed or moved away.
pub proof fn a_wait_goes_on(before: Chat, slot: Slot, event: Event, now: Time) {
  require before.guide.is_out(slot) and not before.customer_wrote_last()
  require event is not :customer_wrote and not before.is_answered_by(event)
  require not before.is_withdrawn_by(slot, event)
  claim if before.after(event, now) returns chat {
    chat.turns.party == :customer and chat.guide.is_out(slot) and not chat.customer_wrote_last()
  }

  if before.after(event, now) returns chat { chat.guide.a_question_out_is_awaited(slot) }
}

// A wait that she began by hand ends only if the customer writes, or she sends a step's reply,
// makes a promise, adds or moves a procedure, or reopens steps.
pub proof fn a_wait_by_hand_goes_on(before: Chat, event: Event, now: Time) {
  require before.last_word == :agent_asked
  require event is not (:customer_wrote | :promise(_, _) | :assign(_, _) | :move(_, _, _))
  require not before.is_answered_by(event)
  require not (before.step_done_by(event) is some(row) and row.step.kind.is_sent)
  claim if before.after(event, now) returns chat {
    (chat.turns.party == :customer and chat.last_word == :agent_asked)
      or (event is :answer(_, _) and chat.steps_reopened() > before.steps_reopened())
  }
}

// Whether her delay was `delay` all through a wait, and has since grown by no more than the time
// that has passed.
spec fn leaves_out(turns: Turns, from: Time, to: Time, delay: Int) -> Bool {
  to <= turns.since and every moment: Time {
    moment < from or delay <= turns.reading(:agent, moment) <= delay + max(0, moment - to)
  }
}

proof fn a_wait_stays_out(earlier: Turns, turns: Turns, from: Time, to: Time, delay: Int) {
  require from <= to and leaves_out(earlier, from, to, delay) and turns.keeps_the_past_of(earlier)
  claim leaves_out(turns, from, to, delay)

  // Up to this turn the clocks read as they did, and from then on hers runs no faster than time.
  spec settled = turns.reading(:agent, turns.since)
  prove delay <= settled <= delay + turns.since - to
}

// A wait that ends at `end` stays out of her delay at every later time, whatever happens next, and
// even if the device's clock is set back.
pub fn after_a_wait(waiting: Chat, last: Event, end: Time, later: [(Event, Time)]) -> Chat {
  spec from = waiting.turns.since
  spec delay = waiting.turns.reading(:agent, from)

  proved require waiting.turns.party == :customer and from <= end
  proved require waiting.after(last, end).turns.party == :agent
  claim leaves_out(result.turns, from, end, delay)

  // So a promise that fell due during the wait is late only by the time since its end.
  claim every promise: Promise {
    every now: Time {
      if from <= promise.due <= end and (promise.kept else now) >= from {
        promise.lateness(result.turns, now) <= max(0, (promise.kept else now) - end)
      }
    }
  }

  var chat = waiting.after(last, end)
  for (event, time) in later {
    invariant leaves_out(chat.turns, from, end, delay)

    spec earlier = chat.turns
    chat.apply(event, time)
    proof a_wait_stays_out(earlier, chat.turns, from, end, delay)
  }

  chat
}
