// Copies replies, and remembers whose is on the clipboard.
import json { Json }
import storage
import widgets/toasts
import ../rules/chat { Chat, Event }
import ../rules/desk { Reply }
import ../rules/last_copy { Copied }
import ../rules/phrases { whose }
import ../rules/subject { Subject }
import ../rules/weave { Key }
import ./cursor
import ./work

// All tabs share the clipboard, so the latest copy is saved where each can see it. Its text isn't,
// since wrapping up has to erase the answers.
data Stamp { chat: Int, count: Int }

Stamp is Json

live latest = storage.slot("last copy", Stamp { chat: 0, count: 0 })

// The chat whose reply was copied last.
pub live owner: Int? = @latest.found?.chat

var copied_here: (Stamp, Copied)? = none

// What's on the clipboard, if this tab put it there.
pub live copied: Copied? = if @copied_here is some((stamp, last)) and stamp == @latest.value {
  last
} else {
  none
}

// The chat and the wording of the last reply that she tried to copy, if that was withheld.
pub var stopped: (Int, Text)? = none

pub fn forget_stopped() { @stopped = none }

// The clipboard is behind a port so that a test can have it refuse.
pub port Copier {
  write(text: Str) within 10m -> written | refused
}

pub data BrowserCopier {}

pub BrowserCopier is Copier {
  fn write(self, text: Str) -> Copier.write {
    if await Clipboard.write(text) { :written } else { :refused }
  }
}

pub fn write(reply: Reply) -> Bool {
  claim before Copier.write(text) { text == reply.text() }

  await Copier.write(reply.text()) is :written
}

// Fills in `wording` for the chat and copies it. `then` happens only if that worked, or the agent
// would paste whatever she had copied before, and it would count as sent.
pub action copy_reply(chat: Chat, wording: Text, subject: Subject, then: Event) {
  skip if running

  draft = work.desk.draft(chat, wording, subject)
  @stopped = if draft is :withheld(_) { (chat.id, wording) } else { none }
  if draft is :withheld(clashes) {
    return toasts.show("Not copied: that reply has {whose(clashes)} in it.", kind: :error)
  }

  :ready(reply) = draft else return
  if not await write(reply) {
    return toasts.show(
      "The browser wouldn't copy that. Don't paste: copy it by hand.",
      kind: :error,
    )
  }

  @latest.change(it => it = Stamp { chat: reply.chat, count: it.count + 1 })
  step: Key? = if then is :carry_out(key) | :copy_again(key) { key } else { none }
  @copied_here = (@latest.value, Copied { reply, wording, subject, is_step: step is not none })
  if step is some(key) { work.note(chat.id, :copied(key)) }
  work.overhear(chat.id, reply.text())

  work.note_as_seen(chat, then)
  if then is not :copy_again(_) { cursor.release() }
}
