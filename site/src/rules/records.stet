// Keeps what a guide remembers of its steps true, when their orders and items change.
import ./guide { Record }
import ./subject { Item, Slot }
import ./weave { Key }

// What's been done in one copy of a procedure, by the ids of its replies and tasks.
pub type Progress = Map<Int, Record>

fn is_filed_under(key: Key, id: Int, item: Item) -> Bool {
  key is :step(_, step, _) and key == :step(id, step, item)
}

// Files `incoming` as that of the procedure `id` for `item`, and returns what was there.
pub fn exchange(
  edit records: Map<Key, Record>,
  id: Int,
  item: Item,
  incoming: Progress,
) -> Progress {
  claim every step: Int {
    identical(result.get(step), (old records).get(:step(id, step, item)))
      and identical(records.get(:step(id, step, item)), incoming.get(step))
  }

  claim every key: Key {
    is_filed_under(key, id, item) or identical(records.get(key), (old records).get(key))
  }

  var outgoing = Map<Int, Record>()
  for key, record in records {
    invariant every step: Int {
      own = Key.step(id, step, item)
      identical(outgoing.get(step), if _rest.has(own) { none } else { records.get(own) })
    }

    if is_filed_under(key, id, item) and key is :step(_, step, _) { outgoing[step] = record }
  }

  records.retain((key, _) => not is_filed_under(key, id, item))
  for step, record in incoming {
    invariant every other: Int {
      identical(
        records.get(:step(id, other, item)),
        if _rest.has(other) { none } else { incoming.get(other) },
      )
    }

    records[:step(id, step, item)] = record
  }

  outgoing
}

// Each step still remembers the words that it was done with, but compares them with the answers at
// `to`. So a task that was done for one order never passes as done for another.
pub fn carried(progress: Progress, from: Item, to: Item) -> Progress {
  claim every step: Int { is_carried(progress.get(step), result.get(step), from, to) }

  var moved = Map<Int, Record>()
  for step, record in progress { moved[step] = record_at(record, from, to) }
  moved
}

pub spec fn is_carried(before: Record?, after: Record?, from: Item, to: Item) -> Bool {
  was = before else return after is none
  after is some(record)
    and record.is_awaiting == was.is_awaiting
    and every slot: Slot { record.used.get(slot) == was.used.get(slot.traded(from, to)) }
}

fn record_at(record: Record, from: Item, to: Item) -> Record {
  claim is_carried(record, result, from, to)

  var used = Map<Slot, Text>()
  for slot, text in record.used {
    invariant every it: Slot {
      was = it.traded(from, to)
      used.get(it) == if _rest.has(was) { none } else { record.used.get(was) }
    }

    used[slot.traded(from, to)] = text
  }

  Record { ..record, used }
}

// The answer `was` is leaving `spare`, and whatever used it is taken to have used `now` in `kept`.
pub fn redirect(edit records: Map<Key, Record>, spare: Slot, was: Str, kept: Slot, now: Str) {
  require spare != kept
  claim every key: Key { records.has(key) == (old records).has(key) }
  claim every key, before in old records {
    records.get(key) is some(record)
      and record.is_awaiting == before.is_awaiting
      and every slot: Slot {
        record.used.get(slot) == match before.used.get(spare) {
          some(_) if slot == spare => none
          some(used) if slot == kept and not before.used.has(kept) =>
            some(if used == was { now } else { used })
          else => before.used.get(slot)
        }
      }
  }

  for _, edit record in records {
    if record.used.swap_remove(spare) is some(used) and not record.used.has(kept) {
      record.used[kept] = if used == was { now } else { used }
    }
  }
}
