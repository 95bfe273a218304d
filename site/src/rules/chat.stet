// One conversation: its guide, its promises, and who is waiting on whom.
import json { Json }
import ./corrections
import ./guide { Guide }
import ./last_copy { CopiedStep }
import ./guarding
import ./orders { Target }
import ./plan { Entry, plan }
import ./procedure { Minutes, Procedure, Question }
import ./promise { Promise, Topic }
import ./subject { Slot, Subject }
import ./turns { Party, Time, Turns }
import ./overruled { Overruled }
import ./weave { Key, Row }
import ./wording

// Who wrote last. `customer_answered` is for the answer to a question, and `customer` for anything
// else that they wrote. `agent_asked` is for a question that isn't one of the guide's.
pub type LastWord = customer | customer_answered | agent | agent_asked

pub type Event =
  | assign(Procedure, Target)
  | drop(procedure: Int, Subject)
  | move(procedure: Int, Subject, Target)
  | carry_out(Key)
  | copy_again(Key)
  | watch_step(Key)  // Its reply is on the clipboard. This sends nothing, unlike the two above.
  | let_stand(Key)
  | take_back(Key)
  | answer(Slot, Text)
  | promise(topic: Topic?, minutes: Minutes)
  | check_back(topic: Topic?)
  | customer_wrote
  | agent_asked

pub type Chat {
  pub readonly key id: Int,
  pub readonly guide: Guide,
  pub readonly turns: Turns,
  pub readonly promises: List<Promise> = [],
  pub readonly last_word: LastWord = :customer,
  last_word_at: Time,
  // When the customer last gave an answer, whether or not its question had been put.
  pub readonly last_answer_at: Time = 0,
  // Whether the agent has entered an answer since she last wrote. A correction doesn't count.
  has_fresh_answer: Bool = false,
  pub readonly overruled: Overruled = Overruled(),
  pub readonly last_copied: CopiedStep? = none,
}

// A saved field keeps its first name, so that earlier chats still open.
pub Chat is Json { overruled as "vouched" }

pub fn Chat.new(id: Int, name: Str, now: Time) -> Chat {
  Chat { id, guide: Guide(name), turns: Turns(now), last_word_at: now }
}

pub fn Chat.name(self) -> Text { @guide.name() }

pub fn Chat.entry(self, key: Key) -> Entry? {
  claim if result is some(entry) {
    entry.row.key == key and entry.stage == @guide.stage(entry.row) and @guide.rows().has(entry.row)
  }

  plan(@guide).first_where(it => it.row.key == key)
}

pub fn Chat.open_promises(self) -> List<Promise> { @promises.filter(promise => promise.is_open()) }

pub fn Chat.steps_reopened(self) -> Int { plan(@guide).count(entry => entry.is_open_again()) }

// When the present wait began, whichever side it's on.
pub fn Chat.waiting_since(self) -> Time { max(@last_word_at, @turns.since) }

// An answer that wasn't asked for doesn't end the wait, but it shows that the customer is there.
pub fn Chat.quiet_since(self) -> Time { max(@waiting_since(), @last_answer_at) }

// Whether the customer wrote last, and it's for the agent to go on.
pub fn Chat.is_owed_reply(self) -> Bool {
  @last_word == :customer or (@last_word == :customer_answered and @turns.party == :agent)
}

// The question for `slot`, whether it's in the guide now or was answered earlier.
pub fn Chat.question(self, slot: Slot) -> Question? {
  claim if result is some(question) { question.slot() == slot }

  if @entry(:question(slot)) is some(entry) { return entry.row.question() }
  @guide.questions.get(slot)
}

// Work that the customer has been promised comes first, and then the guide's own order. After an
// answer, that passes over a question that's still out if there's a step to do.
pub fn Chat.next_step(self) -> Entry? {
  claim if @has_fresh_answer and @has_work() { result is some(entry) and entry.is_actionable() }

  entries = plan(@guide)
  entries.first_where(entry => entry.is_actionable() and @is_promised(entry.row))
    else entries.first_where(entry => entry.is_actionable() and @has_fresh_answer)
    else entries.first_where(entry => entry.stage != :done)
}

fn Chat.topics(self, row: Row) -> List<Topic> {
  row.threads.map(thread => {
    assignment = @guide.assignments[thread]
    Topic { title: assignment.procedure.title, subject: assignment.subject }
  })
}

spec fn Chat.is_step_of(self, row: Row, topic: Topic) -> Bool {
  any thread, it in @guide.assignments {
    row.threads.has(thread)
      and it.procedure.title == topic.title
      and it.subject.overlaps(topic.subject)
  }
}

fn Chat.is_promised(self, row: Row) -> Bool {
  @open_promises().any(promise => @topics(row).any(topic => promise.is_about(topic)))
}

pub spec fn Chat.customer_wrote_last(self) -> Bool { @last_word is :customer | :customer_answered }

spec fn Chat.is_asking(self) -> Bool {
  any row in @guide.rows() { @guide.stage(row) == :awaiting }
}

pub spec fn Chat.has_work(self) -> Bool {
  any entry in plan(@guide) { entry.is_actionable() }
}

// Whether the event answers a question that the agent has put, from the guide or in her own words.
pub spec fn Chat.is_answered_by(self, event: Event) -> Bool {
  event is :answer(slot, _)
    and @entry(:question(slot)) is some(entry)
    and (@guide.is_unanswered(:question(slot))
      or (@last_word == :agent_asked and entry.row.step.kind == :ask and entry.stage == :to_do))
}

// Whether the event is the customer's first answer to a question, which may not have been put yet.
pub spec fn Chat.is_first_told_by(self, event: Event) -> Bool {
  event is :answer(slot, _)
    and @entry(:question(slot)) is some(entry)
    and entry.row.step.kind == :ask
    and entry.stage == :to_do
}

// The step that the event carries out, if it's one that the agent can do.
pub spec fn Chat.step_done_by(self, event: Event) -> Row? {
  :carry_out(key) = event else return none
  entry = try @entry(key)
  can_do = entry.is_ready and entry.stage is :to_do | :reopened and entry.row.step.kind != :look_up
  if can_do { entry.row } else { none }
}

// Whether the event puts a question again while it's still out.
pub spec fn Chat.is_repeated_by(self, event: Event) -> Bool {
  event is :copy_again(key) and @entry(key)?.stage == :awaiting
}

// Whether the event is the answer to the question for `slot`, or a change to an answer that it
// depends on, or removes or moves a procedure that has it.
pub spec fn Chat.is_withdrawn_by(self, slot: Slot, event: Event) -> Bool {
  match event {
    :answer(other, text) =>
      other == slot or (@guide.depends_on(slot, other) and @guide.answers.get(other) != text)
    :drop(id, subject) | :move(id, subject, _) => @guide.is_asked_by(id, subject, slot)
    else => false
  }
}

spec fn Chat.has_just_promised(self, minutes: Minutes, now: Time) -> Bool {
  @promises.last() is some(promise) and promise.kept is none and promise.due == now + 60 * minutes
}

// Whether each promise is due when it was in `earlier`, and none has been made or kept since.
pub spec fn Chat.has_countdowns_of(self, earlier: Chat) -> Bool {
  @promises.size == earlier.promises.size and every at, was in earlier.promises {
    (@promises[at].made, @promises[at].due, @promises[at].kept) == (was.made, was.due, was.kept)
  }
}

// Whether it has `earlier`'s answers, but for spare numbers, and has overruled just those it
// still has.
spec fn Chat.keeps_answers_of(self, earlier: Chat) -> Bool {
  @guide.keeps_answers_of(earlier.guide)
    and identical(@overruled.replies, earlier.overruled.replies)
    and every slot: Slot {
      has_gone = earlier.guide.answers.has(slot) and not @guide.answers.has(slot)
      @overruled.answers.get(slot)
        == if has_gone { none } else { earlier.overruled.answers.get(slot) }
    }
}

// Every change to a chat comes through here. An event that no longer makes sense, as when another
// tab has got there first, does nothing.
pub fn Chat.apply(edit self, event: Event, now: Time) {
  claim @id == old @id

  // While she's waiting for an answer it's the customer's clock that runs, whatever else she does,
  // unless they've answered another question and there's a step that she can do.
  claim (@turns.party == :customer) == match @last_word {
    :customer => false
    :customer_answered => @is_asking() and not @has_work()
    :agent_asked => true
    :agent => @is_asking()
  }

  claim if event is :agent_asked { @turns.party == :customer }
  claim if event is :customer_wrote { @turns.party == :agent }

  // The customer is taken to have written exactly when she says so, or enters the answer to a
  // question that she has put. That stands until she writes back.
  spec is_heard = event is :customer_wrote or (old self).is_answered_by(event)
  claim if is_heard { @customer_wrote_last() }
  claim if @customer_wrote_last() { is_heard or (old self).customer_wrote_last() }
  claim if (old self).customer_wrote_last() and not @customer_wrote_last() {
    event is :promise(_, _) | :check_back(_) | :agent_asked
      or (old self).is_repeated_by(event)
      or (event is :carry_out(key)
        and (old self).entry(key) is some(entry)
        and entry.row.step.kind.is_sent)
  }

  // A customer who wrote last is never waited for while there's something to do for them.
  claim if @customer_wrote_last() and @has_work() { @turns.party == :agent }

  // An answer begins a new wait, unless the customer was waiting already and still is.
  claim if (old self).is_answered_by(event) and now >= old @waiting_since() {
    is_same_wait = old @turns.party == :agent and @turns.party == :agent
    @waiting_since() == if is_same_wait { old @waiting_since() } else { now }
  }

  // Each answer that the customer gives is noted, and nothing else disturbs that.
  spec is_told = (old self).is_answered_by(event) or (old self).is_first_told_by(event)
  claim @last_answer_at == if is_told { now } else { old @last_answer_at }

  // After an answer, the step that opens is one that she can do, if there is one.
  claim if is_told { @has_fresh_answer }

  // Any reply makes her the last to write, and a question is out from when she puts it.
  spec done = (old self).step_done_by(event)
  claim if done is some(row) and row.step.kind.is_sent { @last_word == :agent }
  claim if done is some(row) and row.step.kind == :ask {
    row.key is :question(slot) and @guide.is_out(slot)
  }

  claim if event is :promise(_, _) | :check_back(_) { not @customer_wrote_last() }

  // So does repeating a question, and copying any other step again doesn't.
  claim if (old self).is_repeated_by(event) { not @customer_wrote_last() }
  claim if event is :copy_again(_) {
    @last_word_at == old @last_word_at
      and (@last_word == old @last_word or (old self).is_repeated_by(event))
  }

  // It stays out until it's answered, corrected, removed or moved away.
  claim every slot: Slot {
    if (old @guide).is_out(slot) and not (old self).is_withdrawn_by(slot, event) {
      @guide.is_out(slot)
    }
  }

  // A step that she can't do isn't done, whoever asks.
  claim if event is :carry_out(_) and done is none {
    identical(self, Chat { ..old self, turns: @turns })
  }

  // A promise starts a countdown of the length that she said, and only writing back can stop one.
  claim if event is :promise(_, minutes) { @has_just_promised(minutes, now) }
  claim if done is some(row) and row.step.kind == :promise {
    @has_just_promised(row.step.minutes, now)
  }

  claim identical(@promises, old @promises)
    or event is :promise(_, _) | :check_back(_)
    or (done is some(row) and row.step.kind.is_sent)
    or (event is :assign(_, _) | :drop(_, _) | :move(_, _, _) and @has_countdowns_of(old self))

  // No countdown is left on an order or item that has gone, where no reply could keep it.
  claim if event is :assign(_, _) | :drop(_, _) | :move(_, _, _) | :promise(_, _) {
    every promise in @promises {
      if promise.kept is none and promise.topic is some(topic) { @guide.orders.has(topic.subject) }
    }
  } else {
    identical(@guide.orders, old @guide.orders)
  }

  // Nothing that happens turns a wait that's already over into her delay.
  claim @turns.time_of(:agent, now) == (old @turns).time_of(:agent, now)
  claim @turns.keeps_the_past_of(old @turns)
  claim @turns.since
    == if @turns.party == old @turns.party { old @turns.since } else { max(now, old @turns.since) }

  before = copy @guide
  @follow(event, now)
  @keep_track(event, before)
  @turns.pass_to(@whose_turn(), now)
}

// Whether the two are the same, apart from what the agent has overruled.
pub spec fn Chat.is_unchanged_from(self, earlier: Chat) -> Bool {
  identical(self, Chat { ..earlier, overruled: @overruled })
}

// `matched` has the ids of the chats whose answers it matches.
pub fn Chat.overrule_answer(edit self, slot: Slot, matched: List<Int>) {
  claim @is_unchanged_from(old self)

  @overruled.add_answer(slot, matched)
}

// The reply that `text` makes is let through for as long as it reads as `filled`.
pub fn Chat.overrule_reply(edit self, text: Str, subject: Subject, filled: Str) {
  claim @is_unchanged_from(old self)

  @overruled.add_reply(text, subject, filled)
}

pub fn Chat.has_overruled_reply(self, text: Str, subject: Subject) -> Bool {
  @overruled.reply(text, subject) == @filled(text, subject)
}

pub fn Chat.filled(self, text: Str, subject: Subject) -> Text {
  wording.filled_text(text, @guide.answers_for(subject))
}

// A claim can't edit a chat, so this is how one speaks of an event.
pub fn Chat.after(self, event: Event, now: Time) -> Chat {
  var chat = self
  chat.apply(event, now)
  chat
}

fn Chat.has_question_out(self) -> Bool { @guide.rows().any(row => @guide.stage(row) == :awaiting) }

fn Chat.can_go_on(self) -> Bool { plan(@guide).any(entry => entry.is_actionable()) }

fn Chat.whose_turn(self) -> Party {
  match @last_word {
    :customer => :agent
    :customer_answered => if @has_question_out() and not @can_go_on() { :customer } else { :agent }
    :agent_asked => :customer
    :agent => if @has_question_out() { :customer } else { :agent }
  }
}

fn Chat.follow(edit self, event: Event, now: Time) {
  claim @id == old @id and identical(@turns, old @turns)
  claim if event is :agent_asked { @last_word == :agent_asked }
  claim if event is :customer_wrote { @last_word == :customer }
  claim every key: Key {
    corrections.is_about_step(old self, event, key) or @guide.keeps_used_texts_of(old @guide, key)
  }

  claim if event is :carry_out(_) | :copy_again(_) | :let_stand(_) | :answer(_, _) {
    @guide.keeps_used_slots_of(old @guide)
  }

  claim every slot: Slot {
    if (old @guide).is_out(slot) and not (old self).is_withdrawn_by(slot, event) {
      @guide.is_out(slot)
    }
  }

  match event {
    :assign(procedure, target) => {
      @guide.assign(procedure, target)
      @resume()
    }
    :drop(id, subject) => @drop(id, subject)
    :move(id, subject, target) => @move(id, subject, target)
    :carry_out(key) => @carry_out(key, now)
    :copy_again(key) => @copy_again(key)
    :watch_step(key) => @last_copied = CopiedStep(@guide, key)
    :let_stand(key) => if @entry(key) is some(entry)
        and entry.stage == :reopened
        and entry.is_ready {
      @guide.let_stand(entry.row)
    }
    :take_back(key) => @guide.take_back(key)
    :answer(slot, text) => @answer(slot, text, now)
    :promise(topic, minutes) => @promise(topic, minutes, now)
    :check_back(topic) => {
      @check_back(topic, now)
      @speak(if @last_word == :agent_asked { :agent_asked } else { :agent }, now)
    }
    :customer_wrote => @hear(now)
    :agent_asked => @speak(:agent_asked, now)
  }
}

// The countdowns and the step that was copied last point into the guide, which may have changed.
// A tab that hasn't heard may also ask for more time on an order that has gone.
fn Chat.keep_track(edit self, event: Event, before: Guide) {
  claim identical(self, Chat { ..old self, promises: @promises, last_copied: @last_copied })
  claim @has_countdowns_of(old self)

  if event is :assign(_, _) | :drop(_, _) | :move(_, _, _) | :promise(_, _) {
    for edit promise in @promises { promise.settle_in(@guide, before.answers) }
  }

  if event is :assign(_, _) | :drop(_, _) | :move(_, _, _) | :answer(_, _)
      and edit @last_copied is some(step) {
    step.settle_in(event, before, @guide)
  }
}

fn Chat.speak(edit self, word: LastWord, now: Time) {
  (@last_word, @last_word_at) = (word, now)
  if word is :agent | :agent_asked { @has_fresh_answer = false }
}

// Writing doesn't restart the wait of a customer who was waiting for a reply already. One who had
// only been asked to hold begins to wait for a reply now.
fn Chat.hear(edit self, now: Time) {
  was_waiting = @is_owed_reply() or (@turns.party == :agent and @open_promises().is_empty())
  @speak(:customer, if was_waiting { @last_word_at } else { now })
}

// An answer doesn't restart the wait of a customer who was waiting for the agent already.
fn Chat.hear_answer(edit self, now: Time) {
  @speak(:customer_answered, if @turns.party == :agent { @last_word_at } else { now })
}

// There's new work, so a question such as "Anything else?" has had its answer.
fn Chat.resume(edit self) {
  if @last_word == :agent_asked { @last_word = :agent }
}

fn Chat.drop(edit self, id: Int, subject: Subject) {
  claim identical(self, Chat { ..old self, guide: @guide, overruled: @overruled })
  claim @keeps_answers_of(old self)
  claim every slot, _ in old @guide.answers {
    if (old @guide).is_ticked(slot) { guarding.is_still_guarded(@guide, old @guide, slot) }
  }

  claim every key: Key { @guide.keeps_progress_of(old @guide, key) }
  claim every slot: Slot {
    if (old @guide).is_out(slot) and not (old @guide).is_asked_by(id, subject, slot) {
      @guide.is_out(slot)
    }
  }

  answers = copy @guide.answers
  @guide.drop(id, subject)
  @overruled.forget_gone(answers, @guide.answers)
}

fn Chat.move(edit self, id: Int, subject: Subject, target: Target) {
  claim @id == old @id and identical(@turns, old @turns)
  claim @last_word_at == old @last_word_at and @last_answer_at == old @last_answer_at
  claim @last_word == old @last_word or (old @last_word == :agent_asked and @last_word == :agent)
  claim @has_countdowns_of(old self) and @keeps_answers_of(old self)
  claim identical(@guide, (old @guide).with_move(id, subject, target))
  claim guarding.has_procedures_of(@guide, old @guide)
  claim every key: Key {
    (old @guide).is_left_to(id, subject, key) or @guide.keeps_progress_of(old @guide, key)
  }

  claim every slot: Slot {
    if (old @guide).is_out(slot) and not (old @guide).is_asked_by(id, subject, slot) {
      @guide.is_out(slot)
    }
  }

  answers = copy @guide.answers
  move = @guide.move(id, subject, target) else return
  for edit promise in @promises { promise.go_along(move) }
  if edit @last_copied is some(step) { step.go_along(move) }
  @overruled.forget_gone(answers, @guide.answers)
  @resume()
}

fn Chat.carry_out(edit self, key: Key, now: Time) {
  spec done = (old self).step_done_by(:carry_out(key))
  claim @id == old @id and identical(@turns, old @turns) and @last_answer_at == old @last_answer_at
  claim if done is none { identical(self, old self) }
  claim identical(@guide.answers, old @guide.answers)
    and identical(@guide.questions, old @guide.questions)
  claim @guide.keeps_other_records_of(old @guide, key)
  claim if done is some(row) { @guide.is_noted(old @guide, key, row.step, row.subject) }

  claim if done is some(row) and row.step.kind == :promise {
    @has_just_promised(row.step.minutes, now)
  }

  claim if done is some(row) and not row.step.kind.is_sent { identical(@promises, old @promises) }
  claim @last_word
    == if done is some(row) and row.step.kind.is_sent { :agent } else { old @last_word }
  claim if done is some(row) and row.step.kind == :ask {
    row.key is :question(slot) and @guide.is_out(slot)
  }

  claim every slot: Slot {
    if (old @guide).is_unanswered(:question(slot)) { @guide.is_unanswered(:question(slot)) }
  }

  claim every slot: Slot {
    if (old @guide).is_out(slot) { @guide.is_out(slot) }
  }

  // A reply leaves alone the promise of any copy of a procedure that it isn't a step of.
  claim every at, promise in old @promises {
    if done is some(row)
        and promise.topic is some(topic)
        and not (old self).is_step_of(row, topic) {
      at < @promises.size and @promises[at] == promise
    }
  }

  entry = @entry(key) else return
  step = entry.row.step
  prove if step.kind == :ask { key is :question(slot) and @guide.wants(slot) } by {
    @guide.a_question_shown_is_wanted(entry.row)
  }

  if not entry.is_ready or not @guide.carry_out(entry.row) or not step.kind.is_sent { return }

  // A reply keeps the promises of its own copies of procedures, and the one about the whole chat.
  topics = @topics(entry.row)
  for topic in topics { @keep(topic, now) }
  @keep(none, now)
  @speak(:agent, now)
  if step.kind == :promise { @promise(topics.first(), step.minutes, now) }
}

// Repeating a question makes her the last to write. A wait that has begun already goes on, so the
// time of the last word stays.
fn Chat.copy_again(edit self, key: Key) {
  entry = @entry(key) else return
  @guide.copy_again(entry.row)
  if entry.stage == :awaiting and @last_word != :agent_asked { @last_word = :agent }
}

fn Chat.answer(edit self, slot: Slot, text: Str, now: Time) {
  spec is_heard = (old self).is_answered_by(:answer(slot, text))
  spec is_told = is_heard or (old self).is_first_told_by(:answer(slot, text))
  claim @id == old @id and identical(@turns, old @turns) and identical(@promises, old @promises)
  claim identical(
    @guide,
    if (old self).question(slot) is some(asked) {
      (old @guide).with_answer(asked, text)
    } else {
      old @guide
    },
  )
  claim @last_answer_at == if is_told { now } else { old @last_answer_at }
  claim if is_told { @has_fresh_answer }
  claim @last_word_at
    == if is_heard and @turns.party == :customer { now } else { old @last_word_at }
  claim if is_heard {
    @last_word == :customer_answered
  } else {
    @last_word == old @last_word or (old @last_word == :agent_asked and @last_word == :agent)
  }

  claim every other: Slot {
    is_untouched =
      (old @guide.answers).get(slot) == text or not (old @guide).depends_on(other, slot)
    if (old @guide).is_out(other) and other != slot and is_untouched { @guide.is_out(other) }
  }

  question = @question(slot) else return
  stage = @entry(:question(slot))?.stage
  was_put = stage is not none and @guide.is_unanswered(:question(slot))
  is_first_answer = question.step.kind == :ask and stage == :to_do
  was_asked_by_hand = is_first_answer and @last_word == :agent_asked
  reopened_before = @steps_reopened()
  if @guide.answers.get(slot) != text { @overruled.forget(slot) }
  @guide.answer(question, text)

  if stage is not (none | some(:done)) { @has_fresh_answer = true }
  if was_put or is_first_answer { @last_answer_at = now }
  if was_put or was_asked_by_hand {
    @hear_answer(now)
  } else if @steps_reopened() > reopened_before {
    @resume()
  }
}

// Asking for more time counts as checking back, so a topic has one countdown at most.
fn Chat.promise(edit self, topic: Topic?, minutes: Minutes, now: Time) {
  @check_back(topic, now)
  @promises.push(Promise { topic, made: now, due: now + minutes * 60 })
  @speak(:agent, now)
}

// A countdown's own buttons keep no wider or narrower one, as a step's reply would.
fn Chat.check_back(edit self, topic: Topic?, now: Time) {
  for edit promise in @promises {
    if promise.is_open() and promise.topic == topic { promise.kept = now }
  }
}

fn Chat.keep(edit self, topic: Topic?, now: Time) {
  claim @promises == (old @promises).map(it => if it.kept is none and it.is_about(topic) {
    Promise { ..it, kept: now }
  } else {
    it
  })

  for edit promise in @promises {
    if promise.is_open() and promise.is_about(topic) { promise.kept = now }
  }
}
