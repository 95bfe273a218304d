// One conversation: its guide, its promises, and who is waiting on whom.
import json { Json }
import ./corrections
import ./guide { Guide }
import ./last_copy { CopiedStep }
import ./guarding
import ./orders { Target }
import ./plan { Entry, plan }
import ./procedure { Minutes, Procedure, Question }
import ./promise { Promise, Topic }
import ./subject { Slot, Subject }
import ./turns { Party, Time, Turns }
import ./overruled { Overruled }
import ./weave { Key, Row }
import ./wording

part chat/procedures, chat/steps, chat/turn_taking, chat/promising, chat/replies, chat/claims

// Who wrote last. `customer_answered` is for the answer to a question, and `customer` for anything
// else that they wrote. `agent_asked` is for a question that isn't one of the guide's.
pub type LastWord = customer | customer_answered | agent | agent_asked

pub type Event =
  | assign(Procedure, Target)
  | drop(procedure: Int, Subject)
  | move(procedure: Int, Subject, Target)
  | carry_out(Key)
  | copy_again(Key)
  | watch_step(Key)  // Its reply is on the clipboard. This sends nothing, unlike the two above.
  | let_stand(Key)
  | take_back(Key)
  | answer(Slot, Text)
  | promise(topic: Topic?, minutes: Minutes)
  | check_back(topic: Topic?)
  | customer_wrote
  | agent_asked

pub type Chat {
  pub readonly key id: Int,
  pub readonly guide: Guide,
  pub readonly turns: Turns,
  pub readonly promises: List<Promise> = [],
  pub readonly last_word: LastWord = :customer,
  last_word_at: Time,
  // When the customer last gave an answer, whether or not its question had been put.
  pub readonly last_answer_at: Time = 0,
  // Whether the agent has entered an answer since she last wrote. A correction doesn't count.
  has_fresh_answer: Bool = false,
  pub readonly overruled: Overruled = Overruled(),
  pub readonly last_copied: CopiedStep? = none,
}

// A saved field keeps its first name, so that earlier chats still open.
pub Chat is Json { overruled as "vouched" }

pub fn Chat.new(id: Int, name: Str, now: Time) -> Chat {
  Chat { id, guide: Guide(name), turns: Turns(now), last_word_at: now }
}

pub fn Chat.name(self) -> Text { @guide.name() }

// Every change to a chat comes through here. An event that no longer makes sense, as when another
// tab has got there first, does nothing.
pub fn Chat.apply(edit self, event: Event, now: Time) {
  claim @id == old @id

  // While she's waiting for an answer it's the customer's clock that runs, whatever else she does,
  // unless they've answered another question and there's a step that she can do.
  claim (@turns.party == :customer) == match @last_word {
    :customer => false
    :customer_answered => @is_asking() and not @has_work()
    :agent_asked => true
    :agent => @is_asking()
  }

  claim if event is :agent_asked { @turns.party == :customer }
  claim if event is :customer_wrote { @turns.party == :agent }

  // The customer is taken to have written exactly when she says so, or enters the answer to a
  // question that she has put. That stands until she writes back.
  spec is_heard = event is :customer_wrote or (old self).is_answered_by(event)
  claim if is_heard { @customer_wrote_last() }
  claim if @customer_wrote_last() { is_heard or (old self).customer_wrote_last() }
  claim if (old self).customer_wrote_last() and not @customer_wrote_last() {
    event is :promise(_, _) | :check_back(_) | :agent_asked
      or (old self).is_repeated_by(event)
      or (event is :carry_out(key)
        and (old self).entry(key) is some(entry)
        and entry.row.step.kind.is_sent)
  }

  // A customer who wrote last is never waited for while there's something to do for them.
  claim if @customer_wrote_last() and @has_work() { @turns.party == :agent }

  // An answer begins a new wait, unless the customer was waiting already and still is.
  claim if (old self).is_answered_by(event) and now >= old @waiting_since() {
    is_same_wait = old @turns.party == :agent and @turns.party == :agent
    @waiting_since() == if is_same_wait { old @waiting_since() } else { now }
  }

  // Each answer that the customer gives is noted, and nothing else disturbs that.
  spec is_told = (old self).is_answered_by(event) or (old self).is_first_told_by(event)
  claim @last_answer_at == if is_told { now } else { old @last_answer_at }

  // After an answer, the step that opens is one that she can do, if there is one.
  claim if is_told { @has_fresh_answer }

  // Any reply makes her the last to write, and a question is out from when she puts it.
  spec done = (old self).step_done_by(event)
  claim if done is some(row) and row.step.kind.is_sent { @last_word == :agent }
  claim if done is some(row) and row.step.kind == :ask {
    row.key is :question(slot) and @guide.is_out(slot)
  }

  claim if event is :promise(_, _) | :check_back(_) { not @customer_wrote_last() }

  // So does repeating a question, and copying any other step again doesn't.
  claim if (old self).is_repeated_by(event) { not @customer_wrote_last() }
  claim if event is :copy_again(_) {
    @last_word_at == old @last_word_at
      and (@last_word == old @last_word or (old self).is_repeated_by(event))
  }

  // It stays out until it's answered, corrected, removed or moved away.
  claim every slot: Slot {
    if (old @guide).is_out(slot) and not (old self).is_withdrawn_by(slot, event) {
      @guide.is_out(slot)
    }
  }

  // A step that she can't do isn't done, whoever asks.
  claim if event is :carry_out(_) and done is none {
    identical(self, Chat { ..old self, turns: @turns })
  }

  // A promise starts a countdown of the length that she said, and only writing back can stop one.
  claim if event is :promise(_, minutes) { @has_just_promised(minutes, now) }
  claim if done is some(row) and row.step.kind == :promise {
    @has_just_promised(row.step.minutes, now)
  }

  claim identical(@promises, old @promises)
    or event is :promise(_, _) | :check_back(_)
    or (done is some(row) and row.step.kind.is_sent)
    or (event is :assign(_, _) | :drop(_, _) | :move(_, _, _) and @has_countdowns_of(old self))

  // No countdown is left on an order or item that has gone, where no reply could keep it.
  claim if event is :assign(_, _) | :drop(_, _) | :move(_, _, _) | :promise(_, _) {
    every promise in @promises {
      if promise.kept is none and promise.topic is some(topic) { @guide.orders.has(topic.subject) }
    }
  } else {
    identical(@guide.orders, old @guide.orders)
  }

  // Nothing that happens turns a wait that's already over into her delay.
  claim @turns.time_of(:agent, now) == (old @turns).time_of(:agent, now)
  claim @turns.keeps_the_past_of(old @turns)
  claim @turns.since
    == if @turns.party == old @turns.party { old @turns.since } else { max(now, old @turns.since) }

  before = copy @guide
  @handle(event, now)
  @settle_in_guide(event, before)
  @turns.pass_to(@whose_turn(), now)
}

fn Chat.handle(edit self, event: Event, now: Time) {
  claim @id == old @id and identical(@turns, old @turns)
  claim if event is :agent_asked { @last_word == :agent_asked }
  claim if event is :customer_wrote { @last_word == :customer }
  claim every key: Key {
    corrections.is_about_step(old self, event, key) or @guide.keeps_used_texts_of(old @guide, key)
  }

  claim if event is :carry_out(_) | :copy_again(_) | :let_stand(_) | :answer(_, _) {
    @guide.keeps_used_slots_of(old @guide)
  }

  claim every slot: Slot {
    if (old @guide).is_out(slot) and not (old self).is_withdrawn_by(slot, event) {
      @guide.is_out(slot)
    }
  }

  match event {
    :assign(procedure, target) => @assign(procedure, target)
    :drop(id, subject) => @drop(id, subject)
    :move(id, subject, target) => @move(id, subject, target)
    :carry_out(key) => @carry_out(key, now)
    :copy_again(key) => @copy_again(key)
    :watch_step(key) => @last_copied = CopiedStep(@guide, key)
    :let_stand(key) => @let_stand(key)
    :take_back(key) => @guide.take_back(key)
    :answer(slot, text) => @answer(slot, text, now)
    :promise(topic, minutes) => @promise(topic, minutes, now)
    :check_back(topic) => {
      @check_back(topic, now)
      @speak(if @last_word == :agent_asked { :agent_asked } else { :agent }, now)
    }
    :customer_wrote => @hear(now)
    :agent_asked => @speak(:agent_asked, now)
  }
}

// The countdowns and the step that was copied last point into the guide, which may have changed.
// A tab that hasn't heard may also ask for more time on an order that has gone.
fn Chat.settle_in_guide(edit self, event: Event, before: Guide) {
  claim identical(self, Chat { ..old self, promises: @promises, last_copied: @last_copied })
  claim @has_countdowns_of(old self)

  if event is :assign(_, _) | :drop(_, _) | :move(_, _, _) | :promise(_, _) {
    for edit promise in @promises { promise.settle_in(@guide, before.answers) }
  }

  if event is :assign(_, _) | :drop(_, _) | :move(_, _, _) | :answer(_, _)
      and edit @last_copied is some(step) {
    step.settle_in(event, before, @guide)
  }
}

// A claim can't edit a chat, so this is how one speaks of an event.
pub fn Chat.after(self, event: Event, now: Time) -> Chat {
  var chat = self
  chat.apply(event, now)
  chat
}
