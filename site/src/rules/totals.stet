// The figures for a whole shift.
import ./practice { Practice }
import ./summary { Summary }

pub data Totals {
  chats: Int,
  agent_time: Int,
  promises: Int,
  promises_on_time: Int,
  repeats_saved: Int,
}

pub fn totals(finished: [Summary], practice: Practice) -> Totals {
  real = finished.filter(it => not practice.scenes.has(it.id))
  Totals {
    chats: real.size,
    agent_time: real.sum(it => it.agent_time),
    promises: real.sum(it => it.promises),
    promises_on_time: real.sum(it => it.promises_on_time),
    repeats_saved: real.sum(it => it.repeats_saved),
  }
}

// Wrapping up a practice chat changes no total, and a real one adds just its own figures.
pub proof fn only_real_chats_count(finished: [Summary], practice: Practice) {
  require finished.size > 0
  claim if totals(finished[..finished.size - 1], practice) returns before
      and totals(finished, practice) returns after {
    last = finished[finished.size - 1]
    if practice.scenes.has(last.id) {
      after == before
    } else {
      after.chats == before.chats + 1
        and after.agent_time == before.agent_time + last.agent_time
        and after.promises == before.promises + last.promises
        and after.promises_on_time == before.promises_on_time + last.promises_on_time
        and after.repeats_saved == before.repeats_saved + last.repeats_saved
    }
  }
}
