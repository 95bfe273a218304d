// Keeps what a guide remembers of its steps true, when their orders and items change.
import ./guide { Record }
import ./subject { Slot }
import ./weave { Key }

// The answer `was` is leaving `spare`, and whatever used it is taken to have used `now` in `kept`.
pub fn redirect(edit records: Map<Key, Record>, spare: Slot, was: Str, kept: Slot, now: Str) {
  for _, edit record in records {
    if record.used.swap_remove(spare) is some(used) {
      record.used[kept] = if used == was { now } else { used }
    }
  }
}
