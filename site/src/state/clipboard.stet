// Copies replies, and remembers whose is on the clipboard.
import widgets/toasts
import ../rules/chat { Chat, Event }
import ../rules/desk { Reply }
import ./cursor
import ./work

pub data Copied { name: Text, reply: Reply, wording: Text }

pub var copied: Copied? = none

// The clipboard is behind a port so that a test can have it refuse.
pub port Copier {
  write(text: Str) within 10m -> written | refused
}

pub data BrowserCopier {}

pub BrowserCopier is Copier {
  fn write(self, text: Str) -> Copier.write {
    if await Clipboard.write(text) { :written } else { :refused }
  }
}

pub fn write(reply: Reply) -> Bool {
  claim before Copier.write(text) { text == reply.text() }

  await Copier.write(reply.text()) is :written
}

// Fills in `wording` for the chat and copies it. `then` happens only if that worked, or the agent
// would paste whatever she had copied before, and it would count as sent.
pub action copy_reply(chat: Chat, wording: Text, then: Event?) {
  skip if running

  draft = work.desk.draft(chat, wording)
  if draft is :withheld(clash) {
    return toasts.show(
      "Not copied: that reply has {clash.owner}'s {clash.detail} in it.",
      kind: :error,
    )
  }

  :ready(reply) = draft else return
  if not await write(reply) {
    return toasts.show(
      "The browser wouldn't copy that. Don't paste: copy it by hand.",
      kind: :error,
    )
  }

  @copied = Copied { name: chat.name(), reply, wording }
  work.overhear(chat.id, reply.text())

  if then is some(event) {
    work.note_as_seen(chat, event)
    cursor.release()
  }
}
