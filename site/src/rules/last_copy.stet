// Whether the reply that was copied last can still be pasted.
import json { Json }
import ./chat { Chat, Event }
import ./desk { Desk, Reply }
import ./guide { Guide }
import ./left_overs { Move, fate_of }
import ./procedure { Step }
import ./subject { Subject }
import ./weave { Key, Row }

// The step that was copied last in a chat, as corrections and moves have left it. The chat keeps
// this, since another tab may make those.
pub type CopiedStep {
  key: Key,
  // There's none while a correction or a move has its question off the list.
  step: Step?,
  subject: Subject,
  // Whether its procedure was removed, and the copy that's there now was moved in afterward. See
  // left_overs.stet.
  is_left_over: Bool = false,
}

pub CopiedStep is Json

fn row_for(guide: Guide, key: Key) -> Row? { guide.rows().first_where(row => row.key == key) }

pub fn CopiedStep.new(guide: Guide, key: Key) -> CopiedStep {
  row = row_for(guide, key)
  CopiedStep { key, step: row?.step, subject: row?.subject else :customer }
}

// A reply goes along with its own copy of the procedure. A question stays where it was put.
pub fn CopiedStep.go_along(edit self, move: Move) {
  :step(id, step, item) = copy @key else return
  if id != move.procedure.id { return }
  to = move.to.filed_under()
  fate = fate_of(@is_left_over, item == move.from.filed_under(), item == to)
  if fate == :goes_along { (@key, @subject) = (:step(id, step, to), :item(to)) }
  @is_left_over = fate == :stays_left_over
}

// After a correction or a move, a question goes by whichever procedure is now the first to need it.
// A removal or a new wording leaves it as it was copied, unless it was off the list.
pub fn CopiedStep.settle_in(edit self, event: Event, before: Guide, after: Guide) {
  if @key is :question(_) and (event is :answer(_, _) | :move(_, _, _) or @step is none) {
    (was, now) = (row_for(before, @key), row_for(after, @key))
    if was?.step != now?.step { @step = now?.step }
    if now is some(row) and was?.subject != row.subject { @subject = row.subject }
  }

  @subject = after.heir_of(@subject, before.answers)
}

// The step as it has been left, and as it's listed now. There's neither if it's ruled out.
fn CopiedStep.versions(self, guide: Guide) -> List<(Text, Subject)> {
  var found = List<(Text, Subject)>()
  if row_for(guide, @key) is some(row) {
    if row.step.is_ruled_out(row.subject, guide.answers) { return found }
    found.push((row.step.full_wording(), row.subject))
  }

  if @step is some(step) and not step.is_ruled_out(@subject, guide.answers) {
    found.push((step.full_wording(), @subject))
  }

  found
}

// A reply, and what it was drafted from. One that isn't a step's is a greeting or the like.
pub data Copied { reply: Reply, wording: Text, subject: Subject, is_step: Bool }

pub fn Copied.is_up_to_date(self, desk: Desk, chat: Chat) -> Bool {
  versions: List<(Text, Subject)> = if @is_step and chat.last_copied is some(step) {
    step.versions(chat.guide)
  } else {
    [(@wording, @subject)]
  }

  versions.any(((wording, subject)) => match desk.draft(chat, wording, subject) {
    :ready(reply) => reply.text() == @reply.text()
    :withheld(_) => chat.filled(wording, subject) == @reply.text() and @is_overruled(desk, chat)
    :incomplete(_) => false
  })
}

// Overruling stays where it was done, and still covers the text that was copied there.
fn Copied.is_overruled(self, desk: Desk, chat: Chat) -> Bool {
  chat.overruled.reply(@wording, @subject) == @reply.text()
    or desk.draft(chat, @wording, @subject) == :ready(@reply)
}
