// One conversation: its guide, its promises, and who is waiting on whom.
import json { Json }
import ./corrections
import ./guarding
import ./guide { Guide }
import ./last_copy { CopiedStep }
import ./orders { Target }
import ./overruled { Overruled }
import ./plan { Entry, plan }
import ./procedure { Minutes, Procedure, Question }
import ./promise { Promise, Topic }
import ./subject { Slot, Subject }
import ./turns { Party, Time, Turns }
import ./weave { Key, Row }
import ./wording

part chat/procedures, chat/steps, chat/turn_taking, chat/promising, chat/replies, chat/claims

// Who wrote last. `customer_answered` is for the answer to a question, and `customer` for anything
// else that they wrote. `agent_asked` is for a question that isn't one of the guide's.
pub type LastWord = customer | customer_answered | agent | agent_asked

pub type Event =
  | assign(Procedure, Target)
  | drop(procedure: Int, Subject)
  | move(procedure: Int, Subject, Target)
  | carry_out(Key)
  | copy_again(Key)
  | watch_step(Key)  // Its reply is on the clipboard. This sends nothing, unlike the two above.
  | let_stand(Key)
  | take_back(Key)
  | answer(Slot, Text)
  | promise(topic: Topic?, minutes: Minutes)
  | check_back(topic: Topic?)
  | customer_wrote
  | agent_asked

pub type Chat {
  pub readonly key id: Int,
  pub readonly guide: Guide,
  pub readonly turns: Turns,
  pub readonly promises: List<Promise> = [],
  pub readonly last_word: LastWord = :customer,
  last_word_at: Time,
  // When the customer last gave an answer, whether or not its question had been put.
  pub readonly last_answer_at: Time = 0,
  // Whether the agent has entered an answer since she last wrote. A correction doesn't count.
  has_fresh_answer: Bool = false,
  pub readonly overruled: Overruled = Overruled(),
  pub readonly last_copied: CopiedStep? = none,
}

// A saved field keeps its first name, so that earlier chats still open.
pub Chat is Json { overruled as "vouched" }

pub fn Chat.new(id: Int, name: Str, now: Time) -> Chat {
  Chat { id, guide: Guide(name), turns: Turns(now), last_word_at: now }
}

pub fn Chat.name(self) -> Text { @guide.name() }

// Every change to a chat comes through here. An event that no longer makes sense, as when another
// tab has got there first, does nothing. chat/claims.stet spells out the claims.
pub fn Chat.apply(edit self, event: Event, now: Time) {
  claim @id == old @id
  claim @has_the_right_turn(event)
  claim @hears_just_the_customer(old self, event)
  claim @notes_each_answer(old self, event, now)
  claim @notes_each_reply(old self, event)
  claim @keeps_questions_out(old self, event)
  claim @does_no_step_early(old self, event)
  claim @times_each_promise(old self, event, now)
  claim @strands_no_countdown(old self, event)
  claim @keeps_the_clocks(old self, now)

  before = copy @guide
  @handle(event, now)
  @settle_in_guide(event, before)
  @turns.pass_to(@whose_turn(), now)
}

fn Chat.handle(edit self, event: Event, now: Time) {
  claim @id == old @id and identical(@turns, old @turns)
  claim if event is :agent_asked { @last_word == :agent_asked }
  claim if event is :customer_wrote { @last_word == :customer }
  claim every key: Key {
    corrections.is_about_step(old self, event, key) or @guide.keeps_used_texts_of(old @guide, key)
  }

  claim if event is :carry_out(_) | :copy_again(_) | :let_stand(_) | :answer(_, _) {
    @guide.keeps_used_slots_of(old @guide)
  }

  claim every slot: Slot {
    if (old @guide).is_out(slot) and not (old self).is_withdrawn_by(slot, event) {
      @guide.is_out(slot)
    }
  }

  match event {
    :assign(procedure, target) => @assign(procedure, target)
    :drop(id, subject) => @drop(id, subject)
    :move(id, subject, target) => @move(id, subject, target)
    :carry_out(key) => @carry_out(key, now)
    :copy_again(key) => @copy_again(key)
    :watch_step(key) => @last_copied = CopiedStep(@guide, key)
    :let_stand(key) => @let_stand(key)
    :take_back(key) => @guide.take_back(key)
    :answer(slot, text) => @answer(slot, text, now)
    :promise(topic, minutes) => @promise(topic, minutes, now)
    :check_back(topic) => {
      @check_back(topic, now)
      @speak(if @last_word == :agent_asked { :agent_asked } else { :agent }, now)
    }
    :customer_wrote => @hear(now)
    :agent_asked => @speak(:agent_asked, now)
  }
}

// The countdowns and the step that was copied last point into the guide, which may have changed.
// A tab that hasn't heard may also ask for more time on an order that has gone.
fn Chat.settle_in_guide(edit self, event: Event, before: Guide) {
  claim identical(self, Chat { ..old self, promises: @promises, last_copied: @last_copied })
  claim @has_countdowns_of(old self)

  if event is :assign(_, _) | :drop(_, _) | :move(_, _, _) | :promise(_, _) {
    for edit promise in @promises { promise.settle_in(@guide, before.answers) }
  }

  if event is :assign(_, _) | :drop(_, _) | :move(_, _, _) | :answer(_, _)
      and edit @last_copied is some(step) {
    step.settle_in(event, before, @guide)
  }
}

// A claim can't edit a chat, so this is how one speaks of an event.
pub fn Chat.after(self, event: Event, now: Time) -> Chat {
  var chat = self
  chat.apply(event, now)
  chat
}
