// A promise to check back with the customer.
import ./turns { Time, Turns }

// `topic` is the title of the procedure that it's about, or none if it's about the whole chat.
pub data Promise { topic: Text?, made: Time, due: Time, kept: Time? = none }

pub fn Promise.is_open(self) -> Bool { @kept is none }

// Lateness is measured on the agent's clock, so a wait for the customer never makes her late.
pub fn Promise.lateness(self, turns: Turns, now: Time) -> Int {
  claim if turns.party == :customer and turns.since <= @due <= (@kept else now) { result == 0 }
  claim if turns.party == :agent and turns.since <= @due <= (@kept else now) {
    result == (@kept else now) - @due
  }

  max(0, turns.time_of(:agent, @kept else now) - turns.time_of(:agent, @due))
}
