// What a removed copy of a procedure left at a place is *left over* while a copy that was moved in
// is there. That one neither takes it on nor carries it off. Once it has moved on, a copy that's
// added there does take it on.
//
// The rule is the same for all three things that a copy can leave. Its countdown (`Promise`) and
// its reply on the clipboard (`CopiedStep`) each have a flag, and go by `fate_of`. Its steps have
// the same keys as the newcomer's, so they're kept apart instead, by `move_records`.
import ./procedure { Procedure }
import ./records { Progress, Record, carried, exchange }
import ./subject { Item, Subject }
import ./weave { Key }

// A move that has been made.
pub data Move { procedure: Procedure, from: Subject, to: Subject }

pub type Fate = goes_along | stays | stays_left_over

// What a move does with something of that procedure's. A thing can be at both places, as an order's
// countdown is when the procedure moves between two of its items.
pub table fate_of(is_left_over: Bool, is_at_from: Bool, is_at_to: Bool) -> Fate {
  false | true  | _     => :goes_along
  _     | _     | true  => :stays_left_over
  true  | true  | false => :stays
  true  | false | false => :stays_left_over
  false | false | false => :stays
}

// The steps that are left over, by their procedure's id and their place.
pub type LeftOverSteps = Map<(Int, Item), Progress>

// The moved copy's steps go along, those that were left over at its old place stay there, and those
// at its new place are left over.
pub fn move_records(edit records: Map<Key, Record>, edit left_over: LeftOverSteps, move: Move) {
  (id, from, to) = (move.procedure.id, move.from.filed_under(), move.to.filed_under())
  own = exchange(edit records, id, from, left_over.swap_remove((id, from)) else Map())
  left_over[(id, to)] = exchange(edit records, id, to, carried(own, from, to))
}
