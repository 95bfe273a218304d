// Copies replies, and remembers whose is on the clipboard.
import storage
import widgets/toasts
import ../rules/chat { Chat, Event }
import ../rules/desk { Reply }
import ../rules/last_copy { Copied, Source, Stamp }
import ../rules/phrases { whose }
import ./cursor
import ./work

// All tabs share the clipboard, so the stamp of the latest copy is saved where each can see it.
live latest = storage.slot("last copy", Stamp { chat: 0, count: 0 })

// The chat whose reply was copied last.
pub live owner: Int? = @latest.found?.chat

var copied_here: Copied? = none

// What's on the clipboard, if this tab put it there.
pub live copied: Copied? = if @copied_here is some(last) and last.stamp == @latest.value {
  last
} else {
  none
}

// The chat and the wording of the last reply that she tried to copy, if that was withheld.
pub var stopped: (Int, Text)? = none

pub fn forget_stopped() { @stopped = none }

// The clipboard is behind a port so that a test can have it refuse.
pub port Copier {
  write(text: Str) within 10m -> written | refused
}

pub data BrowserCopier {}

pub BrowserCopier is Copier {
  fn write(self, text: Str) -> Copier.write {
    if await Clipboard.write(text) { :written } else { :refused }
  }
}

pub fn write(reply: Reply) -> Bool {
  claim before Copier.write(text) { text == reply.text() }

  await Copier.write(reply.text()) is :written
}

// Drafts a reply for the chat and copies it. `then` happens only if that worked, or the agent
// would paste whatever she had copied before, and it would count as sent.
pub action copy_reply(chat: Chat, source: Source, then: Event) {
  skip if running

  draft = work.desk.draft(chat, source.wording(), source.subject())
  @stopped = if draft is :withheld(_) { (chat.id, source.wording()) } else { none }
  if draft is :withheld(clashes) {
    return toasts.show("Not copied: that reply has {whose(clashes)} in it.", kind: :error)
  }

  :ready(reply) = draft else return
  if not await write(reply) {
    return toasts.show(
      "The browser wouldn't copy that. Don't paste: copy it by hand.",
      kind: :error,
    )
  }

  @latest.change(it => it = Stamp { chat: reply.chat, count: it.count + 1 })
  @copied_here = Copied { stamp: @latest.value, reply, source }
  if source is :step(row) { work.note(chat.id, :watch_step(row.key)) }
  work.overhear(chat.id, reply.text())

  work.note_as_seen(chat, then)
  if then is not :copy_again(_) { cursor.release() }
}
