// A practice shift, in which made-up customers answer what the agent copies.
import json { Json }
import ./chat { Chat, Event }
import ./customers { Customer }
import ./desk { Closed, Desk }
import ./earlier { SceneV1 }
import ./plan { plan }
import ./procedure { Question }
import ./subject { Slot }
import ./turns { Time }

pub type Speaker = agent | customer | coach

pub data Message { speaker: Speaker, text: Text }

// One practice chat. `customer` is a position in `customers.all`.
pub data Scene {
  customer: Size,
  messages: List<Message> = [],
  told: Set<Slot> = Set(),
  has_noticed_slip: Bool = false,
}

pub Scene is Json {
  version = 2
  fn upgrade(take old: SceneV1) -> Scene { old.upgraded() }
}

// The scenes, by the ids of their chats.
pub data Practice { scenes: Map<Int, Scene> = Map() }

// How many seconds the agent took over each step before the shift began.
const agent_pace = 7

fn Scene.who(self) -> Customer { customers.all[@customer] }

fn Scene.say(edit self, speaker: Speaker, text: Str) { @messages.push(Message { speaker, text }) }

// A made-up customer has facts for just one order and one item.
fn is_scripted(chat: Chat, slot: Slot) -> Bool {
  [slot.subject, slot.subject.widened(:order)].all(it => not chat.guide.orders.is_later(it))
}

// Any other order or item gets a stand-in for an answer, and so does the agent's own question.
fn Scene.fact(self, chat: Chat, question: Question) -> Text {
  (who, slot, choice) = (@who(), question.slot(), question.step.choices.first())
  if not is_scripted(chat, slot) {
    item = slot.subject.filed_under()
    return choice else "{who.name}'s {slot.detail} {max(item.order, item.number)}"
  }

  facts = if @has_noticed_slip { who.facts } else { who.slips + who.facts }
  if facts.first_where(fact => fact.0 == slot.detail) is some((_, text)) { return text }
  choice else "{who.name}'s {slot.detail}"
}

// What the customer has said to this question, or what the store shows for it.
pub fn Scene.hint(self, chat: Chat, question: Question) -> Text? {
  is_known = question.step.kind == :look_up or @told.has(question.slot())
  if is_known and question.step != procedure.name_question { @fact(chat, question) } else { none }
}

// The slip comes to light once there are steps for its correction to reopen.
fn Scene.slip_noticed(self, chat: Chat) -> Slot? {
  if @has_noticed_slip { return none }
  (detail, _) = try @who().slips.first()
  chat.guide.answers.keys().first_where(slot => {
    slot.detail == detail and is_scripted(chat, slot) and chat.guide.times_used(slot) >= 2
  })
}

fn Scene.is_due(self, chat: Chat, now: Time) -> Bool {
  now - chat.waiting_since() >= @who().pace
    and (chat.turns.party == :customer or @slip_noticed(chat) is not none)
}

fn Scene.speak(edit self, chat: Chat) {
  asked =
    plan(chat.guide).filter(entry => entry.stage == :awaiting).map(entry => entry.row.question())
  for question in asked {
    @told.add(question.slot())
    @say(:customer, @fact(chat, question))
  }

  if @slip_noticed(chat) is some(slot) {
    @own_up(slot)
  } else if asked.is_empty() {
    @say(:customer, @small_talk(chat))
  }
}

fn Scene.own_up(edit self, slot: Slot) {
  detail = slot.detail
  @has_noticed_slip = true
  @told.add(slot)
  for (_, right) in @who().facts.filter(fact => fact.0 == detail) {
    @say(:customer, "Oh no, I mistyped the {detail}. It's {right}, sorry!")
  }

  @say(:coach, "Correct the {detail} under “What you know”, and see which steps reopen.")
}

fn Scene.small_talk(self, chat: Chat) -> Text {
  if chat.guide.assignments.is_empty() { return @who().opener }
  if chat.next_step() is none { "No, that's everything. Thank you!" } else { "I'm still here." }
}

pub fn Practice.has_news(self, desk: Desk, now: Time) -> Bool {
  desk.chats.any(chat => @scenes.get(chat.id) is some(scene) and scene.is_due(chat, now))
}

// Has each customer whose moment has come write something.
pub fn Practice.play(edit self, edit desk: Desk, now: Time) {
  for chat in copy desk.chats {
    if edit @scenes.get(chat.id) is some(scene) and scene.is_due(chat, now) {
      scene.speak(chat)
      act(edit desk, chat.id, :customer_wrote, now)
    }
  }
}

pub fn Practice.overhear(edit self, chat: Int, text: Str) {
  if edit @scenes.get(chat) is some(scene) { scene.say(:agent, text) }
}

// Returns the id of the first chat.
pub fn Practice.start(edit self, edit desk: Desk, now: Time) -> Int {
  @end(edit desk)
  for at, who in customers.all {
    id = desk.open(who.name, now - who.seconds_ago)
    var scene = Scene { customer: at }
    scene.catch_up(edit desk, id, now)
    @scenes[id] = scene
  }

  @scenes.keys()[0]
}

// Leaves no trace in the shift's figures.
pub fn Practice.end(edit self, edit desk: Desk) {
  for id, _ in @scenes { desk.discard(id) }
  @scenes.clear()
}

// Undoes a wrap-up, unless it would bring back a made-up customer whose practice has ended.
pub fn Practice.restore(self, edit desk: Desk, closed: Closed) {
  if not closed.is_practice or @scenes.has(closed.chat.id) { desk.restore(closed) }
}

// Plays the part of the chat that came before the shift began.
fn Scene.catch_up(edit self, edit desk: Desk, id: Int, now: Time) {
  who = @who()
  var time = now - who.seconds_ago
  @say(:customer, who.opener)
  for assigned in who.procedures {
    act(edit desk, id, :assign(assigned, :existing(:customer)), time)
  }

  for _ in 0..who.steps_done {
    chat = desk.chat(id) else panic("it was just opened")
    row = chat.next_step()?.row else return
    time += agent_pace
    @say(:agent, chat.filled(row.step.full_wording(), row.subject))
    act(edit desk, id, :carry_out(row.key), time)
    if row.step.kind != :ask or time + who.pace > now { return }

    time += who.pace
    answer = @fact(chat, row.question())

    // If a real customer happens to have this detail, the question stays out.
    desk.apply(id, :answer(row.question().slot(), answer), time) catch _ { return }
    @say(:customer, answer)
  }
}

// For every event but an answer, which is the only kind that can be refused.
fn act(edit desk: Desk, id: Int, event: Event, time: Time) {
  desk.apply(id, event, time) catch _ { panic("only an answer can clash") }
}
