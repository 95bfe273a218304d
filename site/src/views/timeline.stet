// A chat's turns, from its start until now, as one bar.
import ../rules/turns { Turns }
import ../state/clock

pub view Timeline(turns: Turns, ...span) {
  <span class="timeline" aria-hidden="true" ...>
    for at, turn in turns.spans(clock.now) key at {
      <span data-party={turn.party.name} style.flex-grow={turn.to - turn.from}></span>
    }
  </span>
}
