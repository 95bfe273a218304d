// What `Chat.apply` claims of every event, and then the words in which claims speak of a chat. In
// each rule, `self` is the chat after the event.
part of chat

// While she's waiting for an answer it's the customer's clock that runs, whatever else she does,
// unless they've answered another question and there's a step that she can do. So a customer who
// wrote last is never waited for while there's something to do for them.
spec fn Chat.has_the_right_turn(self, event: Event) -> Bool {
  is_theirs = match @last_word {
    :customer => false
    :customer_answered => @is_asking() and not @has_work()
    :agent_asked => true
    :agent => @is_asking()
  }

  (@turns.party == :customer) == is_theirs
    and (if event is :agent_asked { @turns.party == :customer })
    and (if event is :customer_wrote { @turns.party == :agent })
    and (if @customer_wrote_last() and @has_work() { @turns.party == :agent })
}

// The customer is taken to have written exactly when she says so, or enters the answer to a
// question that she has put. That stands until she writes back.
spec fn Chat.hears_just_the_customer(self, before: Chat, event: Event) -> Bool {
  is_heard = event is :customer_wrote or before.is_answered_by(event)
  writes_back = event is :promise(_, _) | :check_back(_) | :agent_asked
    or before.is_repeated_by(event)
    or (event is :carry_out(key)
      and before.entry(key) is some(entry)
      and entry.row.step.kind.is_sent)

  (if is_heard { @customer_wrote_last() })
    and (if @customer_wrote_last() { is_heard or before.customer_wrote_last() })
    and (if before.customer_wrote_last() and not @customer_wrote_last() { writes_back })
}

// Each answer that the customer gives is noted, so that the step that opens is one that she can do,
// and nothing else disturbs that. If she had put its question, it begins a new wait, unless the
// customer was waiting already and still is.
spec fn Chat.notes_each_answer(self, before: Chat, event: Event, now: Time) -> Bool {
  is_told = before.is_answered_by(event) or before.is_first_told_by(event)
  is_same_wait = before.turns.party == :agent and @turns.party == :agent

  @last_answer_at == (if is_told { now } else { before.last_answer_at })
    and (if is_told { @has_fresh_answer })
    and if before.is_answered_by(event) and now >= before.waiting_since() {
      @waiting_since() == if is_same_wait { before.waiting_since() } else { now }
    }
}

// Any reply makes her the last to write. So does repeating a question, and copying any other step
// again doesn't.
spec fn Chat.notes_each_reply(self, before: Chat, event: Event) -> Bool {
  (if before.step_done_by(event) is some(row) and row.step.kind.is_sent { @last_word == :agent })
    and (if event is :promise(_, _) | :check_back(_) { not @customer_wrote_last() })
    and (if before.is_repeated_by(event) { not @customer_wrote_last() })
    and if event is :copy_again(_) {
      @last_word_at == before.last_word_at
        and (@last_word == before.last_word or before.is_repeated_by(event))
    }
}

// A question is out from when she puts it until it's answered, corrected, removed or moved away.
spec fn Chat.keeps_questions_out(self, before: Chat, event: Event) -> Bool {
  (if before.step_done_by(event) is some(row) and row.step.kind == :ask {
    row.key is :question(slot) and @guide.is_out(slot)
  })
    and every slot: Slot {
      if before.guide.is_out(slot) and not before.is_withdrawn_by(slot, event) {
        @guide.is_out(slot)
      }
    }
}

// A step that she can't do isn't done, whoever asks.
spec fn Chat.does_no_step_early(self, before: Chat, event: Event) -> Bool {
  if event is :carry_out(_) and before.step_done_by(event) is none {
    identical(self, Chat { ..before, turns: @turns })
  }
}

// A promise starts a countdown of the length that she said, and only writing back can stop one.
spec fn Chat.times_each_promise(self, before: Chat, event: Event, now: Time) -> Bool {
  done = before.step_done_by(event)
  stops_none_unasked = identical(@promises, before.promises)
    or event is :promise(_, _) | :check_back(_)
    or (done is some(row) and row.step.kind.is_sent)
    or (event is :assign(_, _) | :drop(_, _) | :move(_, _, _) and @has_countdowns_of(before))

  stops_none_unasked
    and (if event is :promise(_, minutes) { @has_just_promised(minutes, now) })
    and if done is some(row) and row.step.kind == :promise {
      @has_just_promised(row.step.minutes, now)
    }
}

// No countdown is left on an order or item that has gone, where no reply could keep it.
spec fn Chat.strands_no_countdown(self, before: Chat, event: Event) -> Bool {
  if event is :assign(_, _) | :drop(_, _) | :move(_, _, _) | :promise(_, _) {
    every promise in @promises {
      if promise.kept is none and promise.topic is some(topic) { @guide.orders.has(topic.subject) }
    }
  } else {
    identical(@guide.orders, before.guide.orders)
  }
}

// Nothing that happens turns a wait that's already over into her delay.
spec fn Chat.keeps_the_clocks(self, before: Chat, now: Time) -> Bool {
  is_same_turn = @turns.party == before.turns.party

  @turns.time_of(:agent, now) == before.turns.time_of(:agent, now)
    and @turns.keeps_the_past_of(before.turns)
    and @turns.since == if is_same_turn { before.turns.since } else { max(now, before.turns.since) }
}

pub spec fn Chat.customer_wrote_last(self) -> Bool { @last_word is :customer | :customer_answered }

spec fn Chat.is_asking(self) -> Bool {
  any row in @guide.rows() { @guide.stage(row) == :awaiting }
}

pub spec fn Chat.has_work(self) -> Bool {
  any entry in plan(@guide) { entry.is_actionable() }
}

// Whether the event answers a question that the agent has put, from the guide or in her own words.
pub spec fn Chat.is_answered_by(self, event: Event) -> Bool {
  event is :answer(slot, _)
    and @entry(:question(slot)) is some(entry)
    and (@guide.is_unanswered(:question(slot))
      or (@last_word == :agent_asked and entry.row.step.kind == :ask and entry.stage == :to_do))
}

// Whether the event is the customer's first answer to a question, which may not have been put yet.
pub spec fn Chat.is_first_told_by(self, event: Event) -> Bool {
  event is :answer(slot, _)
    and @entry(:question(slot)) is some(entry)
    and entry.row.step.kind == :ask
    and entry.stage == :to_do
}

// The step that the event carries out, if it's one that the agent can do.
pub spec fn Chat.step_done_by(self, event: Event) -> Row? {
  :carry_out(key) = event else return none
  entry = try @entry(key)
  can_do = entry.is_ready and entry.stage is :to_do | :reopened and entry.row.step.kind != :look_up
  if can_do { entry.row } else { none }
}

// Whether the event puts a question again while it's still out.
pub spec fn Chat.is_repeated_by(self, event: Event) -> Bool {
  event is :copy_again(key) and @entry(key)?.stage == :awaiting
}

// Whether the event is the answer to the question for `slot`, or a change to an answer that it
// depends on, or removes or moves a procedure that has it.
pub spec fn Chat.is_withdrawn_by(self, slot: Slot, event: Event) -> Bool {
  match event {
    :answer(other, text) =>
      other == slot or (@guide.depends_on(slot, other) and @guide.answers.get(other) != text)
    :drop(id, subject) | :move(id, subject, _) => @guide.is_asked_by(id, subject, slot)
    else => false
  }
}
