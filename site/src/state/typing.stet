// Answers that are half typed. Each waits in its own chat while the agent is called away.
import ../rules/wording { Detail }

var unsaved = Map<(Int, Detail), Text>()

pub fn get(chat: Int, detail: Detail) -> Text? { @unsaved.get((chat, detail)) }

pub fn set(chat: Int, detail: Detail, text: Str) { @unsaved[(chat, detail)] = text }

pub fn discard(chat: Int, detail: Detail) { @unsaved.swap_remove((chat, detail)) }

pub fn forget_chat(chat: Int) { @unsaved.retain((key, _) => key.0 != chat) }
