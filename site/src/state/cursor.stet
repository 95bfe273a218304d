// Which step of the current chat is open.
import ../rules/plan { Entry }
import ../rules/weave { Key }
import ./work

// A step that the agent has opened out of turn, and the chat that it's in.
var picked: (Int, Key)? = none

pub live open_entry: Entry? = {
  if work.current is some(chat) {
    if @picked is some((id, key)) and id == chat.id {
      chat.entry(key) else chat.next_step()
    } else {
      chat.next_step()
    }
  } else {
    none
  }
}

pub live open_key: Key? = @open_entry?.row.key

pub fn toggle(chat: Int, key: Key) {
  @picked = if @picked == (chat, key) { none } else { (chat, key) }
}

// Goes back to whichever step is next.
pub fn release() { @picked = none }
