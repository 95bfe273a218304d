// Keeps what a guide remembers of its steps true, when their orders and items change.
import ./guide { Record }
import ./subject { Item, Slot }
import ./weave { Key }

// What's been done in one copy of a procedure, by the ids of its replies and tasks.
pub type Progress = Map<Int, Record>

// Files `incoming` as that of the procedure `id` for `item`, and returns what was there.
pub fn exchange(
  edit records: Map<Key, Record>,
  id: Int,
  item: Item,
  incoming: Progress,
) -> Progress {
  var outgoing = Map<Int, Record>()
  for key, record in records {
    if key is :step(_, step, _) and key == :step(id, step, item) { outgoing[step] = record }
  }

  for step, _ in outgoing { records.swap_remove(:step(id, step, item)) }
  for step, record in incoming { records[:step(id, step, item)] = record }
  outgoing
}

// Each step still remembers the words that it was done with, but compares them with the answers at
// `to`. So a task that was done for one order never passes as done for another.
pub fn carried(progress: Progress, from: Item, to: Item) -> Progress {
  var moved = Map<Int, Record>()
  for step, record in progress { moved[step] = record_at(record, from, to) }
  moved
}

fn record_at(record: Record, from: Item, to: Item) -> Record {
  var used = Map<Slot, Text>()
  for slot, text in record.used { used[slot.traded(from, to)] = text }
  Record { ..record, used }
}

// The answer `was` is leaving `spare`, and whatever used it is taken to have used `now` in `kept`.
pub fn redirect(edit records: Map<Key, Record>, spare: Slot, was: Str, kept: Slot, now: Str) {
  for _, edit record in records {
    if record.used.swap_remove(spare) is some(used) {
      record.used[kept] = if used == was { now } else { used }
    }
  }
}
