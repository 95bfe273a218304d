// All of the agent's chats, and the walls between them.
import json { Json }
import ./chat { Chat, Event }
import ./mention { mentions }
import ./summary { Summary, summarize }
import ./turns { Time }
import ./wording { Detail, Part }

pub type Desk {
  pub readonly chats: List<Chat> = [],
  pub readonly finished: List<Summary> = [],
  next_id: Int = 1,
}
  // No two chats have the same id, so nothing that's meant for one can reach another.
  // allow(slow-guard): An agent has only a handful of chats open.
  claim every later in 0..@chats.size {
    every earlier in 0..later { @chats[earlier].id != @chats[later].id }
  }
  claim every chat in @chats { chat.id < @next_id }

pub Desk is Json

// A text has this detail of another customer's in it.
pub data Clash { owner: Text, detail: Detail }

// Only `Desk.draft` can make one of these, and the page copies nothing else.
pub type Reply { pub readonly chat: Int, pub readonly parts: List<Part> }

pub fn Reply.text(self) -> Text { wording.plain_text(@parts) }

pub type Draft = ready(Reply) | incomplete(List<Part>) | withheld(Clash)

pub fn Desk.new() -> Desk { Desk {} }

pub fn Desk.chat(self, id: Int) -> Chat? {
  claim if result is some(chat) { chat.id == id and @chats.has(chat) }
  claim (result is none) == @chats.all(chat => chat.id != id)

  @chats.first_where(chat => chat.id == id)
}

// The customer's name, whether their chat is open or wrapped up.
pub fn Desk.name_of(self, id: Int) -> Text? {
  @chat(id)?.name() else @finished.first_where(summary => summary.id == id)?.name
}

pub fn Desk.open(edit self, name: Str, now: Time) -> Int {
  claim @chats == old @chats + [Chat(result, name, now)]

  @chats.push(Chat(@next_id, name, now))
  @next_id += 1
  @next_id - 1
}

// This goes by the name, so that it covers the agent's own questions, such as "Billing address".
fn is_address(detail: Detail) -> Bool { detail.contains("address") }

// Whether `text` has an order number, an address or the like from any open chat but `id`.
spec fn Desk.leaks(self, id: Int, text: Str) -> Bool {
  any other in @chats {
    other.id != id and any detail, answer in other.guide.answers {
      other.guide.is_ticked(detail) and mentions(text, answer, is_address: is_address(detail))
    }
  }
}

// Whether `text`, as a guarded answer in the chat `id`, would be found in another chat's. Two
// guarded answers clash whichever of them comes first.
spec fn Desk.takes_over(self, id: Int, detail: Detail, text: Str) -> Bool {
  @chat(id) is some(own) and own.guide.is_ticked(detail) and any other in @chats {
    other.id != id and any theirs, answer in other.guide.answers {
      other.guide.is_ticked(theirs) and mentions(answer, text, is_address: is_address(detail))
    }
  }
}

fn Desk.clash(self, id: Int, text: Str) -> Clash? {
  claim (result is not none) == @leaks(id, text)

  @find_guarded(id, (detail, answer) => mentions(text, answer, is_address: is_address(detail)))
}

// Finds another chat's answer that this one is part of, as "48213" is of "ORD-48213".
fn Desk.longer_answer(self, id: Int, detail: Detail, text: Str) -> Clash? {
  claim (result is not none) == @takes_over(id, detail, text)

  own = try @chat(id)
  if not own.guide.is_guarded(detail) { return none }
  @find_guarded(id, (_, answer) => mentions(answer, text, is_address: is_address(detail)))
}

// Goes through the guarded answers of every open chat but `id`.
fn Desk.find_guarded(self, id: Int, is_match: pure fn(Detail, Text) -> Bool) -> Clash? {
  claim (result is not none) == any other in @chats {
    other.id != id and any detail, answer in other.guide.answers {
      other.guide.is_ticked(detail) and is_match(detail, answer)
    }
  }

  for other in @chats {
    for detail, answer in other.guide.answers {
      if other.id != id and other.guide.is_guarded(detail) and is_match(detail, answer) {
        return Clash { owner: other.name(), detail }
      }
    }
  }

  none
}

// Fails if the event is an answer that belongs to another customer, as when it's pasted into the
// wrong chat.
pub fn Desk.apply(edit self, id: Int, event: Event, now: Time) {
  claim fails
    == (event is :answer(detail, text)
      and ((old self).leaks(id, text) or (old self).takes_over(id, detail, text)))
  claim if fails { identical(self, old self) }

  // Whatever happens in one chat, the others stay exactly as they were.
  claim @chats.size == old @chats.size
  claim every at, chat in old @chats { chat.id == id or identical(@chats[at], chat) }

  // The chat that it's meant for does get it, so what's proved of a chat holds on the desk.
  claim every at, chat in old @chats {
    if succeeds and chat.id == id { identical(@chats[at], chat.after(event, now)) }
  }

  if event is :answer(detail, text) {
    if @clash(id, text) is some(clash) { fail clash }
    if @longer_answer(id, detail, text) is some(clash) { fail clash }
  }

  at = @chats.find_where(chat => chat.id == id) else return
  @chats[at].apply(event, now)
}

// Fills in a wording for one chat. The finished text is searched as well, since a detail can be
// typed into a procedure, or into one chat before its owner has given it in another.
pub fn Desk.draft(self, chat: Chat, text: Str) -> Draft {
  spec own = wording.fill(text, chat.guide.answers)
  claim (result is :withheld(_)) == @leaks(chat.id, wording.plain_text(own))
  claim if result is :incomplete(parts) { parts == own and own.any(part => part is :missing(_)) }
  claim if result is :ready(reply) {
    reply.chat == chat.id and reply.parts == own and own.all(part => part is not :missing(_))
  }

  parts = wording.fill(text, chat.guide.answers)
  if @clash(chat.id, wording.plain_text(parts)) is some(clash) { return :withheld(clash) }
  if parts.any(part => part is :missing(_)) { return :incomplete(parts) }
  :ready(Reply { chat: chat.id, parts })
}

// Returns the chat, which the desk then forgets, apart from its summary.
pub fn Desk.wrap_up(edit self, id: Int, now: Time) -> Chat? {
  claim every chat in @chats { chat.id != id and (old @chats).has(chat) }
  claim every chat in old @chats { chat.id == id or @chats.has(chat) }
  claim identical(result, (old self).chat(id))
  claim @finished
    == if result is some(chat) { old @finished + [summarize(chat, now)] } else { old @finished }

  chat = @chats.remove(try @chats.find_where(it => it.id == id))
  @finished.push(summarize(chat, now))
  chat
}

// Undoes `wrap_up`, and puts the chat back in its place.
pub fn Desk.restore(edit self, chat: Chat) {
  claim every open in old @chats { @chats.has(open) }
  claim if chat.id < @next_id and (old self).chat(chat.id) is none { @chats.has(chat) }

  if chat.id >= @next_id or @chats.any(it => it.id == chat.id) { return }
  @finished.retain(summary => summary.id != chat.id)
  @chats.insert(@chats.count(it => it.id < chat.id), chat)
}

pub fn Desk.clear_finished(edit self) { @finished.clear() }

// Forgets a chat altogether, whether it's open or wrapped up.
pub fn Desk.discard(edit self, id: Int) {
  claim every chat in old @chats { chat.id == id or @chats.has(chat) }

  if @chats.find_where(chat => chat.id == id) is some(at) { _ = @chats.remove(at) }
  @finished.retain(summary => summary.id != id)
}
