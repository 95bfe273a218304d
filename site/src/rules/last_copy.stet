// Whether the reply that was copied last can still be pasted. Each piece of that is kept where it's
// needed, and state/clipboard.stet notes them as it copies.
//
// - `Stamp` says whose reply it is. Every tab sees it, and it outlasts the chat, so it has no text.
// - `Copied` has the text, and what it was drafted from. Only the tab that copied it has that.
// - `CopiedStep` says what has become of its step. The chat keeps that, since any tab may move the
//   procedure or correct an answer.
import json { Json }
import ./chat { Chat, Event }
import ./desk { Desk, Reply }
import ./guide { Guide }
import ./left_overs { Move, fate_of }
import ./procedure { Step }
import ./subject { Subject }
import ./weave { Key, Row }

// `count` goes up with each copy, so that a tab can tell if another has copied since.
pub data Stamp { chat: Int, count: Int }

pub Stamp is Json

// What a reply is drafted from. A stock reply, such as the greeting, belongs to no procedure.
pub type Source = step(Row) | stock(wording: Text, Subject)

pub fn stock_reply(wording: Str, subject: Subject = :customer) -> Source {
  :stock(wording, subject)
}

pub fn Source.wording(self) -> Text {
  match self {
    :step(row) => row.step.full_wording()
    :stock(wording, _) => wording
  }
}

pub fn Source.subject(self) -> Subject {
  match self {
    :step(row) => row.subject
    :stock(_, subject) => subject
  }
}

pub data Copied { stamp: Stamp, reply: Reply, source: Source }

pub fn Copied.is_up_to_date(self, desk: Desk, chat: Chat) -> Bool {
  if @source is :step(_) and chat.last_copied is some(step) {
    return @is_right_for(step, desk, chat)
  }

  @reads_as(@source.wording(), @source.subject(), desk, chat)
}

// A step that has been reworded or removed has two texts, and it's enough that one is what was
// copied. The text that it's listed with is what Copy again would give, so that can't be wrong. The
// one in the wording that it was copied in is still right too, since only a correction or a move
// makes a reply out of date.
fn Copied.is_right_for(self, copied: CopiedStep, desk: Desk, chat: Chat) -> Bool {
  if row_for(chat.guide, copied.key) is some(listed) {
    if listed.step.is_ruled_out(listed.subject, chat.guide.answers) { return false }
    if @reads_as(listed.step.full_wording(), listed.subject, desk, chat) { return true }
  }

  copied.step is some(step)
    and not step.is_ruled_out(copied.subject, chat.guide.answers)
    and @reads_as(step.full_wording(), copied.subject, desk, chat)
}

// Whether drafting the wording now gives the text that was copied, and lets it through.
fn Copied.reads_as(self, wording: Str, subject: Subject, desk: Desk, chat: Chat) -> Bool {
  match desk.draft(chat, wording, subject) {
    :ready(reply) => reply.text() == @reply.text()
    :withheld(_) => chat.filled(wording, subject) == @reply.text() and @is_overruled(desk, chat)
    :incomplete(_) => false
  }
}

// Overruling stays where it was done, and still covers the text that was copied there.
fn Copied.is_overruled(self, desk: Desk, chat: Chat) -> Bool {
  (wording, subject) = (@source.wording(), @source.subject())
  chat.overruled.reply(wording, subject) == @reply.text()
    or desk.draft(chat, wording, subject) == :ready(@reply)
}

// The step that was copied last in a chat, as corrections and moves have left it.
pub type CopiedStep {
  key: Key,
  // There's none while a correction or a move has its question off the list.
  step: Step?,
  subject: Subject,
  // Whether its procedure was removed, and the copy that's there now was moved in afterward. See
  // left_overs.stet.
  is_left_over: Bool = false,
}

pub CopiedStep is Json

fn row_for(guide: Guide, key: Key) -> Row? { guide.rows().first_where(row => row.key == key) }

pub fn CopiedStep.new(guide: Guide, key: Key) -> CopiedStep {
  row = row_for(guide, key)
  CopiedStep { key, step: row?.step, subject: row?.subject else :customer }
}

// A reply goes along with its own copy of the procedure. A question stays where it was put.
pub fn CopiedStep.go_along(edit self, move: Move) {
  :step(id, step, item) = copy @key else return
  if id != move.procedure.id { return }
  to = move.to.filed_under()
  fate = fate_of(@is_left_over, item == move.from.filed_under(), item == to)
  if fate == :goes_along { (@key, @subject) = (:step(id, step, to), :item(to)) }
  @is_left_over = fate == :stays_left_over
}

// After a correction or a move, a question goes by whichever procedure is now the first to need it.
// A removal or a new wording leaves it as it was copied, unless it was off the list.
pub fn CopiedStep.settle_in(edit self, event: Event, before: Guide, after: Guide) {
  if @key is :question(_) and (event is :answer(_, _) | :move(_, _, _) or @step is none) {
    (was, now) = (row_for(before, @key), row_for(after, @key))
    if was?.step != now?.step { @step = now?.step }
    if now is some(row) and was?.subject != row.subject { @subject = row.subject }
  }

  @subject = after.heir_of(@subject, before.answers)
}
