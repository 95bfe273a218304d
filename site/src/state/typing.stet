// Answers that are half typed. Each waits in its own chat while the agent is called away.
import ../rules/subject { Slot }

var unsaved = Map<(Int, Slot), Text>()

pub fn get(chat: Int, slot: Slot) -> Text? { @unsaved.get((chat, slot)) }

pub fn set(chat: Int, slot: Slot, text: Str) { @unsaved[(chat, slot)] = text }

pub fn discard(chat: Int, slot: Slot) { @unsaved.swap_remove((chat, slot)) }

pub fn forget_chat(chat: Int) { @unsaved.retain((key, _) => key.0 != chat) }
