// The desk, which is saved in the browser, and the chat that this tab is showing.
import json { Json }
import storage
import ../rules/chat { Chat, Event }
import ../rules/desk { Closed, Desk }
import ../rules/practice { Practice }
import ../rules/queue
import ../rules/subject { Slot, Subject }
import ../rules/totals { totals }
import ./clock

data Saved { desk: Desk, practice: Practice }

Saved is Json { is_saved = true }

live saved = storage.slot("desk", Saved { desk: Desk(), practice: Practice {} })
live chosen = storage.slot("chosen chat", 0, area: :session)

pub live desk = @saved.value.desk
pub live is_unreadable = @saved.is_unreadable
pub live scenes = @saved.value.practice.scenes
pub live shift_totals = totals(@desk.finished, @saved.value.practice)
pub live current: Chat? = @desk.chat(@chosen.value) else @desk.chats.first()
pub live places = queue.queue(@desk.chats, clock.now)
pub live next = queue.up_next(@desk.chats, clock.now)

// The page never changes chats by itself, or an answer could be typed into the wrong one.
pub fn show(id: Int) { @chosen.set(id) }

// A tab that has fallen back on the first chat stays with it, even if an older one is restored.
task keep_place {
  restart on @current?.id

  if @current is some(chat) { show(chat.id) }
}

pub fn open_chat(name: Str) {
  now = clock.refresh()
  show(@saved.change(it => it.desk.open(name, now)))
}

// Fails with a Refusal if the event is an answer that's another customer's.
pub fn apply(id: Int, event: Event) {
  now = clock.refresh()
  @saved.change(it => it.desk.apply(id, event, now))
}

pub fn overrule_answer(id: Int, slot: Slot, text: Text) {
  now = clock.refresh()
  @saved.change(it => it.desk.overrule_answer(id, slot, text, now))
}

pub fn overrule_reply(seen: Chat, text: Text, subject: Subject) {
  @saved.change(it => it.desk.overrule_reply(seen, text, subject))
}

// For every event but an answer, which is the only kind that can be refused.
pub fn note(id: Int, event: Event) {
  apply(id, event) catch _ { panic("only an answer can clash") }
}

// For an event that relies on the answers in `seen`, such as sending a reply. It's dropped if one
// has been corrected since, in another tab or while the browser was asking for permission to copy.
pub fn note_as_seen(seen: Chat, event: Event) {
  now = clock.refresh()
  @saved.change(it => if it.desk.chat(seen.id)?.guide.answers == seen.guide.answers {
    it.desk.apply(seen.id, event, now) catch _ { panic("only an answer can clash") }
  })
}

// Returns what it takes to restore the chat. The most pressing of the others takes its place.
pub fn wrap_up(id: Int) -> Closed? {
  now = clock.refresh()
  closed = @saved.change(it => it.desk.wrap_up(id, now, is_practice: it.practice.scenes.has(id)))
  if @places.first() is some(place) { show(place.chat) }
  closed
}

pub fn restore(closed: Closed) {
  @saved.change(it => it.practice.restore(edit it.desk, closed))
  if @desk.chat(closed.chat.id) is not none { show(closed.chat.id) }
}

pub fn start_new_shift() { @saved.change(it => it.desk.start_new_shift()) }

pub fn start_practice() {
  now = clock.refresh()
  show(@saved.change(it => it.practice.start(edit it.desk, now)))
}

pub fn end_practice() { @saved.change(it => it.practice.end(edit it.desk)) }

// A made-up customer reads whatever is copied for them.
pub fn overhear(id: Int, text: Str) {
  if @scenes.has(id) { @saved.change(it => it.practice.overhear(id, text)) }
}

task play_practice {
  restart on clock.now

  now = clock.now
  if @saved.value.practice.has_news(@desk, now) {
    @saved.change(it => it.practice.play(edit it.desk, now))
  }
}
