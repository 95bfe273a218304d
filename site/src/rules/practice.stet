// A practice shift, in which made-up customers answer what the agent copies.
import ./answers { slot_for }
import ./chat { Chat, Event }
import ./customers { Customer }
import ./desk { Closed, Desk }
import ./plan { plan }
import ./procedure { Step }
import ./subject { first_item }
import ./turns { Time }
import ./wording { Detail }

pub type Speaker = agent | customer | coach

pub data Message { speaker: Speaker, text: Text }

// One practice chat. `customer` is a position in `customers.all`.
pub data Scene {
  customer: Size,
  messages: List<Message> = [],
  told: Set<Detail> = Set(),
  has_noticed_slip: Bool = false,
}

// The scenes, by the ids of their chats.
pub data Practice { scenes: Map<Int, Scene> = Map() }

// How many seconds the agent took over each step before the shift began.
const agent_pace = 7

fn Scene.who(self) -> Customer { customers.all[@customer] }

fn Scene.say(edit self, speaker: Speaker, text: Str) { @messages.push(Message { speaker, text }) }

// A question from one of the agent's own procedures gets a stand-in for an answer.
fn Scene.fact(self, question: Step) -> Text {
  (who, detail) = (@who(), question.detail())
  facts = if @has_noticed_slip { who.facts } else { who.slips + who.facts }
  if facts.first_where(fact => fact.0 == detail) is some((_, text)) { return text }
  question.choices.first() else "{who.name}'s {detail}"
}

// What the customer has said to this question, or what the store shows for it.
pub fn Scene.hint(self, question: Step) -> Text? {
  is_known = question.kind == :look_up or @told.has(question.detail())
  if is_known and question != procedure.name_question { @fact(question) } else { none }
}

// The slip comes to light once there are steps for its correction to reopen.
fn Scene.notices_slip(self, chat: Chat) -> Bool {
  not @has_noticed_slip
    and @who().slips.first() is some((detail, _))
    and slot_for(chat.guide.answers, :item(first_item), detail) is some(slot)
    and chat.guide.times_used(slot) >= 2
}

fn Scene.is_due(self, chat: Chat, now: Time) -> Bool {
  now - chat.waiting_since() >= @who().pace
    and (chat.turns.party == :customer or @notices_slip(chat))
}

fn Scene.speak(edit self, chat: Chat) {
  asked = plan(chat.guide).filter(entry => entry.stage == :awaiting).map(entry => entry.row.step)
  for question in asked {
    @told.add(question.detail())
    @say(:customer, @fact(question))
  }

  if @notices_slip(chat) {
    @own_up()
  } else if asked.is_empty() {
    @say(:customer, @small_talk(chat))
  }
}

fn Scene.own_up(edit self) {
  (detail, _) = @who().slips[0]
  @has_noticed_slip = true
  @told.add(detail)
  for (_, right) in @who().facts.filter(fact => fact.0 == detail) {
    @say(:customer, "Oh no, I mistyped the {detail}. It's {right}, sorry!")
  }

  @say(:coach, "Correct the {detail} under “What you know”, and see which steps reopen.")
}

fn Scene.small_talk(self, chat: Chat) -> Text {
  if chat.guide.assignments.is_empty() { return @who().opener }
  if chat.next_step() is none { "No, that's everything. Thank you!" } else { "I'm still here." }
}

pub fn Practice.has_news(self, desk: Desk, now: Time) -> Bool {
  desk.chats.any(chat => @scenes.get(chat.id) is some(scene) and scene.is_due(chat, now))
}

// Has each customer whose moment has come write something.
pub fn Practice.play(edit self, edit desk: Desk, now: Time) {
  for chat in copy desk.chats {
    if edit @scenes.get(chat.id) is some(scene) and scene.is_due(chat, now) {
      scene.speak(chat)
      act(edit desk, chat.id, :customer_wrote, now)
    }
  }
}

pub fn Practice.overhear(edit self, chat: Int, text: Str) {
  if edit @scenes.get(chat) is some(scene) { scene.say(:agent, text) }
}

// Returns the id of the first chat.
pub fn Practice.start(edit self, edit desk: Desk, now: Time) -> Int {
  @end(edit desk)
  for at, who in customers.all {
    id = desk.open(who.name, now - who.seconds_ago)
    var scene = Scene { customer: at }
    scene.catch_up(edit desk, id, now)
    @scenes[id] = scene
  }

  @scenes.keys()[0]
}

// Leaves no trace in the shift's figures.
pub fn Practice.end(edit self, edit desk: Desk) {
  for id, _ in @scenes { desk.discard(id) }
  @scenes.clear()
}

// Undoes a wrap-up, unless it would bring back a made-up customer whose practice has ended.
pub fn Practice.restore(self, edit desk: Desk, closed: Closed) {
  if not closed.is_practice or @scenes.has(closed.chat.id) { desk.restore(closed) }
}

// Plays the part of the chat that came before the shift began.
fn Scene.catch_up(edit self, edit desk: Desk, id: Int, now: Time) {
  who = @who()
  var time = now - who.seconds_ago
  @say(:customer, who.opener)
  for assigned in who.procedures {
    act(edit desk, id, :assign(assigned, :existing(:customer)), time)
  }

  for _ in 0..who.steps_done {
    chat = desk.chat(id) else panic("it was just opened")
    row = chat.next_step()?.row else return
    time += agent_pace
    @say(:agent, chat.filled(row.step.full_wording(), row.subject))
    act(edit desk, id, :carry_out(row.key), time)
    if row.step.kind != :ask or time + who.pace > now { return }

    time += who.pace
    answer = @fact(row.step)

    // If a real customer happens to have this detail, the question stays out.
    desk.apply(id, :answer(row.question().slot(), answer), time) catch _ { return }
    @say(:customer, answer)
  }
}

// For every event but an answer, which is the only kind that can be refused.
fn act(edit desk: Desk, id: Int, event: Event, time: Time) {
  desk.apply(id, event, time) catch _ { panic("only an answer can clash") }
}
