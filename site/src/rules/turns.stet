// A chess clock for one chat. At each moment it's either the agent's turn or the customer's.
import json { Json }

// Whole seconds since 1970, so that the figures on the page add up exactly.
pub type Time = Int where 0 <= it <= 1 << 40

pub type Party = agent | customer

pub data Span { party: Party, from: Time, to: Time } where from <= to

pub type Turns {
  pub readonly opened: Time,
  pub readonly past: List<Span>,
  // Whose turn it is now, and when it began.
  pub readonly party: Party,
  pub readonly since: Time,
}
  claim every span in @past { span.to <= @since }
  claim @past.sum(span => span.to - span.from) == @since - @opened

pub Turns is Json

// A chat begins with the customer waiting for the agent.
pub fn Turns.new(now: Time) -> Turns { Turns { opened: now, past: [], party: :agent, since: now } }

fn Span.time_of(self, party: Party, until: Time) -> Int {
  if @party == party { max(0, min(@to, until) - @from) } else { 0 }
}

// What a party's clock reads at `moment`. A claim about every moment needs a sum that can't
// overflow.
pub spec fn Turns.reading(self, party: Party, moment: Time) -> Int {
  @past.sum(span => span.time_of(party, moment))
    + if @party == party and moment > @since { moment - @since } else { 0 }
}

// How many seconds had been that party's turn by `until`.
pub fn Turns.time_of(self, party: Party, until: Time) -> Int {
  claim result == @reading(party, until)

  running = if @party == party { max(0, until - @since) } else { 0 }
  @past.sum(span => span.time_of(party, until)) + running
}

// Whether the two clocks read as `earlier`'s did at every moment before this turn began.
pub spec fn Turns.keeps_the_past_of(self, earlier: Turns) -> Bool {
  @since >= earlier.since and every side: Party {
    every moment: Time {
      moment > @since or @reading(side, moment) == earlier.reading(side, moment)
    }
  }
}

// If the device's clock has been set back, the new turn begins where the last one did.
pub fn Turns.pass_to(edit self, party: Party, now: Time) {
  claim @party == party and @opened == old @opened
  claim @since == if party == old @party { old @since } else { max(now, old @since) }

  // Passing the turn never moves time that has already gone from one side to the other.
  claim every side: Party { @time_of(side, now) == (old self).time_of(side, now) }
  claim @keeps_the_past_of(old self)

  if party == @party { return }
  to = max(now, @since)
  if to > @since { @past.push(Span { party: @party, from: @since, to }) }
  (@party, @since) = (party, to)
}

// Every turn so far, including the one that's running.
pub fn Turns.spans(self, now: Time) -> List<Span> {
  @past + [Span { party: @party, from: @since, to: max(now, @since) }]
}

// However long the customer takes, the agent's delay stands still. In her own turn it all counts.
pub proof fn only_her_turn_counts(turns: Turns, earlier: Time, later: Time) {
  require turns.since <= earlier <= later
  claim turns.time_of(:agent, later) - turns.time_of(:agent, earlier)
    == if turns.party == :customer { 0 } else { later - earlier }
}

pub proof fn every_second_is_counted_once(turns: Turns, now: Time) {
  require turns.since <= now
  claim turns.time_of(:agent, now) + turns.time_of(:customer, now) == now - turns.opened
}
