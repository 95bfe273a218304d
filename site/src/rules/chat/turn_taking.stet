// Who wrote last, whose turn that makes it, and since when.
part of chat

fn Chat.whose_turn(self) -> Party {
  match @last_word {
    :customer => :agent
    :customer_answered => if @has_question_out() and not @can_go_on() { :customer } else { :agent }
    :agent_asked => :customer
    :agent => if @has_question_out() { :customer } else { :agent }
  }
}

fn Chat.has_question_out(self) -> Bool { @guide.rows().any(row => @guide.stage(row) == :awaiting) }

fn Chat.can_go_on(self) -> Bool { plan(@guide).any(entry => entry.is_actionable()) }

// When the present wait began, whichever side it's on.
pub fn Chat.waiting_since(self) -> Time { max(@last_word_at, @turns.since) }

// An answer that wasn't asked for doesn't end the wait, but it shows that the customer is there.
pub fn Chat.quiet_since(self) -> Time { max(@waiting_since(), @last_answer_at) }

// Whether the customer wrote last, and it's for the agent to go on.
pub fn Chat.is_owed_reply(self) -> Bool {
  @last_word == :customer or (@last_word == :customer_answered and @turns.party == :agent)
}

fn Chat.speak(edit self, word: LastWord, now: Time) {
  (@last_word, @last_word_at) = (word, now)
  if word is :agent | :agent_asked { @has_fresh_answer = false }
}

// Writing doesn't restart the wait of a customer who was waiting for a reply already. One who had
// only been asked to hold begins to wait for a reply now.
fn Chat.hear(edit self, now: Time) {
  was_waiting = @is_owed_reply() or (@turns.party == :agent and @open_promises().is_empty())
  @speak(:customer, if was_waiting { @last_word_at } else { now })
}

// An answer doesn't restart the wait of a customer who was waiting for the agent already.
fn Chat.hear_answer(edit self, now: Time) {
  @speak(:customer_answered, if @turns.party == :agent { @last_word_at } else { now })
}

// There's new work, so a question such as "Anything else?" has had its answer.
fn Chat.resume(edit self) {
  if @last_word == :agent_asked { @last_word = :agent }
}
