// A promise to check back with the customer.
import json { Json }
import ./answers { Answers }
import ./earlier { PromiseV1 }
import ./guide { Guide }
import ./left_overs { Move, fate_of }
import ./subject { Subject }
import ./turns { Time, Turns }

// One copy of a procedure, by its title and what it's for.
pub data Topic { title: Text, subject: Subject }

// One that has no topic is about the whole chat.
pub data Promise {
  topic: Topic?,
  made: Time,
  due: Time,
  kept: Time? = none,
  // Whether a removed copy made it, and the one that's there now didn't take it on. See
  // left_overs.stet.
  is_left_over: Bool = false,
}

pub Promise is Json {
  version = 2
  fn upgrade(take old: PromiseV1) -> Promise { old.upgraded() }
}

// The subjects can differ if the procedure was removed, edited and added again, or if the promise
// has outlived its order or item.
pub fn Promise.is_about(self, topic: Topic?) -> Bool {
  match (@topic, topic) {
    (some(own), some(other)) => own.title == other.title and own.subject.overlaps(other.subject)
    (none, none) => true
    else => false
  }
}

pub fn Promise.is_open(self) -> Bool { @kept is none }

// A moved copy takes its own countdown along. One that's for no order stays so.
pub fn Promise.go_along(edit self, move: Move) {
  if not @is_open() or @topic?.subject == Subject.customer { return }
  from = Topic { title: move.procedure.title, subject: move.from }
  to = Topic { ..from, subject: move.to }
  fate = fate_of(@is_left_over, @is_about(from), @is_about(to))
  if fate == :goes_along { @topic = to }
  @is_left_over = fate == :stays_left_over
}

// If its order or item has gone, it passes to whatever stands for that, where a reply can keep it.
// A copy that's there already didn't make it, so it's left over as if that had been moved in.
pub fn Promise.settle_in(edit self, guide: Guide, earlier: Answers) {
  if not @is_open() { return }
  topic = copy @topic else return
  heir = guide.heir_of(topic.subject, earlier)
  if heir == topic.subject { return }
  @topic = Topic { ..topic, subject: heir }
  @is_left_over =
    guide.assignments.any(it => it.procedure.title == topic.title and it.subject.overlaps(heir))
}

// Lateness is measured on the agent's clock, so a wait for the customer never makes her late.
pub fn Promise.lateness(self, turns: Turns, now: Time) -> Int {
  claim if turns.party == :customer and turns.since <= @due <= (@kept else now) { result == 0 }
  claim if turns.party == :agent and turns.since <= @due <= (@kept else now) {
    result == (@kept else now) - @due
  }

  max(0, turns.time_of(:agent, @kept else now) - turns.time_of(:agent, @due))
}
