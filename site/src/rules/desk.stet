// All of the agent's chats, and the walls between them.
import json { Json }
import ./answers { slot_for }
import ./chat { Chat, Event }
import ./guarded { GuardedAnswer, guarded_answers }
import ./overruling
import ./subject { Slot, Subject }
import ./summary { Summary, summarize }
import ./turns { Time }
import ./wording { Detail, Part }

// This many of the real chats that were wrapped up last are still guarded.
const chats_kept = 20

// What's kept of such a chat, for the search alone.
data Kept { id: Int, answers: List<GuardedAnswer> }

pub type Desk {
  pub readonly chats: List<Chat> = [],
  pub readonly finished: List<Summary> = [],
  // The oldest comes first. This is private, so that nothing can show it or fill it in.
  kept: List<Kept> = [],
  next_id: Int = 1,
}
  // No two chats have the same id, so nothing that's meant for one can reach another.
  // allow(slow-guard): An agent has only a handful of chats open.
  claim every later in 0..@chats.size {
    every earlier in 0..later { @chats[earlier].id != @chats[later].id }
  }
  claim every chat in @chats { chat.id < @next_id }

pub Desk is Json

// A text has this detail of another customer's in it.
pub data Clash { owner: Text, detail: Detail, is_wrapped_up: Bool = false }

// An answer wasn't saved, because of each of these.
pub data Refusal { clashes: List<Clash> }

// Only `Desk.draft` can make one of these, and the page copies nothing else.
pub type Reply { pub readonly chat: Int, pub readonly parts: List<Part> }

pub fn Reply.text(self) -> Text { wording.plain_text(@parts) }

pub type Draft = ready(Reply) | incomplete(List<Part>) | withheld(List<Clash>)

pub fn Desk.new() -> Desk { Desk {} }

pub fn Desk.chat(self, id: Int) -> Chat? {
  claim if result is some(chat) { chat.id == id and @chats.has(chat) }
  claim (result is none) == @chats.all(chat => chat.id != id)

  @chats.first_where(chat => chat.id == id)
}

// The customer's name, whether their chat is open or wrapped up.
pub fn Desk.name_of(self, id: Int) -> Text? {
  @chat(id)?.name() else @finished.first_where(summary => summary.id == id)?.name
}

pub fn Desk.open(edit self, name: Str, now: Time) -> Int {
  claim @chats == old @chats + [Chat(result, name, now)]

  @chats.push(Chat(@next_id, name, now))
  @next_id += 1
  @next_id - 1
}

// The guarded answers of every customer but `id`, whether their chat is open or has been kept.
fn Desk.guarded_from(self, id: Int) -> List<GuardedAnswer> {
  claim every other in @chats {
    other.id == id or every it in guarded_answers(other) { result.has(it) }
  }

  claim every other in @kept {
    other.id == id or every it in other.answers { result.has(it) }
  }

  claim every it in result {
    (any other in @chats { other.id != id and guarded_answers(other).has(it) })
      or any other in @kept { other.id != id and other.answers.has(it) }
  }

  @chats.filter(other => other.id != id).flat_map(guarded_answers)
    + @kept.filter(other => other.id != id).flat_map(other => other.answers)
}

fn Desk.clash_with(self, theirs: GuardedAnswer) -> Clash {
  claim result.owner == theirs.owner and result.detail == theirs.detail

  Clash { owner: theirs.owner, detail: theirs.detail, is_wrapped_up: @chat(theirs.chat) is none }
}

// Whether `text`, as an answer in the chat `id`, has another customer's answer in it. If it's
// guarded itself, it's enough to be in theirs, since two such clash whichever of them comes first.
spec fn Desk.is_match(self, id: Int, slot: Slot, text: Str, theirs: GuardedAnswer) -> Bool {
  theirs.is_in(text)
    or (@chat(id) is some(own) and own.guide.is_ticked(slot) and theirs.has(slot.detail, text))
}

fn Desk.matches(self, id: Int, slot: Slot, text: Str) -> List<GuardedAnswer> {
  claim every it in @guarded_from(id) { result.has(it) == @is_match(id, slot, text, it) }
  claim every it in result { @guarded_from(id).has(it) }

  is_guarded = @chat(id) is some(own) and own.guide.is_guarded(slot)
  @guarded_from(id).filter(it => it.is_in(text) or (is_guarded and it.has(slot.detail, text)))
}

// Whether this answer is saved already, and the agent has overruled its match with `theirs`.
fn Desk.is_settled(self, id: Int, slot: Slot, text: Str, theirs: GuardedAnswer) -> Bool {
  @chat(id) is some(own)
    and own.guide.answers.get(slot) == text
    and (own.overruled.answers.has(slot) or theirs.matched.has(id))
}

// All that stands in the way of saving this answer.
pub fn Desk.clashes(self, id: Int, slot: Slot, text: Str) -> List<Clash> {
  claim every it in @guarded_from(id) {
    if @is_match(id, slot, text, it) and not @is_settled(id, slot, text, it) {
      result.has(@clash_with(it))
    }
  }

  claim every clash in result {
    any it in @guarded_from(id) {
      @is_match(id, slot, text, it)
        and not @is_settled(id, slot, text, it)
        and clash == @clash_with(it)
    }
  }

  @matches(id, slot, text)
    .filter(it => not @is_settled(id, slot, text, it))
    .map(it => @clash_with(it))
}

// Fails if the event is an answer that belongs to another customer, as when it's pasted into the
// wrong chat.
pub fn Desk.apply(edit self, id: Int, event: Event, now: Time) {
  claim fails == (event is :answer(slot, text) and (old self).clashes(id, slot, text).size > 0)
  claim if fails { identical(self, old self) }

  // Whatever happens in one chat, the others stay exactly as they were.
  claim @chats.size == old @chats.size
  claim every at, chat in old @chats { chat.id == id or identical(@chats[at], chat) }

  // The chat that it's meant for does get it, so what's proved of a chat holds on the desk.
  claim every at, chat in old @chats {
    if succeeds and chat.id == id { identical(@chats[at], chat.after(event, now)) }
  }

  if event is :answer(slot, text) {
    clashes = @clashes(id, slot, text)
    if not clashes.is_empty() { fail Refusal { clashes } }
  }

  at = @chats.find_where(chat => chat.id == id) else return
  @chats[at].apply(event, now)
}

// Saves an answer whatever it matches, as "It belongs here" does.
pub fn Desk.overrule_answer(edit self, id: Int, slot: Slot, text: Str, now: Time) {
  claim identical(self, Desk { ..old self, chats: @chats }) and @chats.size == old @chats.size
  claim every at, chat in old @chats { chat.id == id or identical(@chats[at], chat) }

  // It's saved just as it would have been with no match, and no other answer is overruled.
  claim every at, chat in old @chats {
    if chat.id == id and chat.question(slot) is not none {
      overruled = @chats[at].overruled
      @chats[at].is_unchanged_from(chat.after(:answer(slot, text), now))
        and overruled.answers.get(slot) == (old self).matches(id, slot, text).map(it => it.chat)
        and every other: Slot {
          other == slot or overruled.answers.get(other) == chat.overruled.answers.get(other)
        }
    }
  }

  at = @chats.find_where(chat => chat.id == id) else return
  if @chats[at].question(slot) is none { return }
  matched = @matches(id, slot, text).map(it => it.chat)
  proof overruling.an_answer_leaves_the_others(@chats[at], slot, text, now)
  @chats[at].apply(:answer(slot, text), now)
  @chats[at].overrule_answer(slot, matched)
}

// Lets through the reply that `text` made for `seen`. It's not covered if another tab has changed
// one of its answers since.
pub fn Desk.overrule_reply(edit self, seen: Chat, text: Str, subject: Subject) {
  claim identical(self, Desk { ..old self, chats: @chats }) and @chats.size == old @chats.size
  claim every at, chat in old @chats {
    if chat.id == seen.id {
      @chats[at].is_unchanged_from(chat)
    } else {
      identical(@chats[at], chat)
    }
  }

  claim every at, chat in old @chats {
    if chat.id == seen.id and identical(chat.guide.answers, seen.guide.answers) {
      @chats[at].has_overruled_reply(text, subject)
    }
  }

  at = @chats.find_where(chat => chat.id == seen.id) else return
  filled = seen.filled(text, subject)
  if filled == @chats[at].filled(text, subject) { @chats[at].overrule_reply(text, subject, filled) }
}

// Fills in a wording for one subject of one chat. The finished text is searched as well, since a
// detail can be typed into a procedure, or into one chat before its owner has given it in another.
pub fn Desk.draft(self, chat: Chat, text: Str, subject: Subject) -> Draft {
  spec own = wording.fill(text, chat.guide.answers_for(subject))
  spec found = @guarded_from(chat.id).filter(it => it.holds_up(chat, text, subject))
  claim (result is :withheld(_)) == (found.size > 0 and not chat.has_overruled_reply(text, subject))
  claim if result is :withheld(clashes) { clashes == found.map(it => @clash_with(it)) }

  // If another customer's detail is in it and it isn't withheld, the agent has overruled the
  // match: on this very text, on the answer here that has the detail, or on the other customer's.
  claim every theirs in @guarded_from(chat.id) {
    if theirs.is_in(wording.plain_text(own)) and result is not :withheld(_) {
      chat.overruled.reply(text, subject) == wording.plain_text(own)
        or any detail in wording.blanks(text) {
          slot_for(chat.guide.answers, subject, detail) is some(slot)
            and theirs.is_in(chat.guide.answers[slot])
            and (chat.overruled.answers.has(slot) or theirs.matched.has(chat.id))
        }
    }
  }

  claim if result is :incomplete(parts) { parts == own and own.any(part => part is :missing(_)) }
  claim if result is :ready(reply) {
    reply.chat == chat.id and reply.parts == own and own.all(part => part is not :missing(_))
  }

  parts = wording.fill(text, chat.guide.answers_for(subject))
  matches = @guarded_from(chat.id).filter(it => it.holds_up(chat, text, subject))
  if not matches.is_empty() and not chat.has_overruled_reply(text, subject) {
    return :withheld(matches.map(it => @clash_with(it)))
  }

  if parts.any(part => part is :missing(_)) { return :incomplete(parts) }
  :ready(Reply { chat: chat.id, parts })
}

// A chat that has just been wrapped up, with all that it takes to undo that.
pub type Closed {
  pub readonly chat: Chat,
  pub readonly is_practice: Bool,
  // The details whose answers have been kept.
  pub readonly details_kept: List<Detail>,
  kept_before: List<Kept>,
}

fn latest(kept: [Kept]) -> List<Kept> { kept[max(0, kept.size - chats_kept)..] }

// The desk forgets the chat, apart from its summary, and its guarded answers if it's a real one.
pub fn Desk.wrap_up(edit self, id: Int, now: Time, is_practice: Bool = false) -> Closed? {
  claim every chat in @chats { chat.id != id and (old @chats).has(chat) }
  claim every chat in old @chats { chat.id == id or @chats.has(chat) }
  claim identical(result?.chat, (old self).chat(id))
  claim @finished
    == if result is some(closed) {
      old @finished + [summarize(closed.chat, now)]
    } else {
      old @finished
    }

  // A real chat is kept, and if that makes 21, the oldest is erased.
  claim @kept
    == if result is some(closed) and not is_practice {
      others = (old @kept)[max(0, (old @kept).size - 19)..]
      others + [Kept { id, answers: guarded_answers(closed.chat) }]
    } else {
      old @kept
    }

  // So whatever the search found of this customer's, it still finds.
  claim if result is some(closed) and not is_practice {
    every reader: Int {
      reader == id or every it in guarded_answers(closed.chat) { @guarded_from(reader).has(it) }
    }
  }

  chat = @chats.remove(try @chats.find_where(it => it.id == id))
  @finished.push(summarize(chat, now))
  kept_before = copy @kept
  if is_practice {
    return Closed { chat, is_practice, details_kept: [], kept_before }
  }

  answers = guarded_answers(chat)
  @kept = latest(@kept + [Kept { id, answers }])
  Closed { chat, is_practice, details_kept: answers.map(it => it.detail), kept_before }
}

// Undoes `wrap_up`, and puts the chat back in its place. A chat whose guard it ended is guarded
// again, unless a new shift has begun since.
pub fn Desk.restore(edit self, closed: Closed) {
  claim every open in old @chats { @chats.has(open) }
  claim if closed.chat.id < @next_id and (old self).chat(closed.chat.id) is none {
    @chats.has(closed.chat)
  }

  claim if (old @kept).size <= 20 {
    @kept.size <= 20 and every other in old @kept { other.id == closed.chat.id or @kept.has(other) }
  }

  chat = closed.chat
  if chat.id >= @next_id or @chats.any(it => it.id == chat.id) { return }
  @finished.retain(summary => summary.id != chat.id)
  @kept.retain(other => other.id != chat.id)
  ended = closed.kept_before.filter(other => {
    @finished.any(it => it.id == other.id) and not @kept.any(it => it.id == other.id)
  })

  @kept = latest(ended + @kept)
  @chats.insert(@chats.count(it => it.id < chat.id), chat)
}

pub fn Desk.start_new_shift(edit self) {
  claim identical(self, Desk { ..old self, finished: [], kept: [] })

  @finished.clear()
  @kept.clear()
}

// Forgets a practice chat altogether, whether it's open or wrapped up.
pub fn Desk.discard(edit self, id: Int) {
  claim every chat in old @chats { chat.id == id or @chats.has(chat) }
  claim identical(@kept, old @kept)

  if @chats.find_where(chat => chat.id == id) is some(at) { _ = @chats.remove(at) }
  @finished.retain(summary => summary.id != id)
}
