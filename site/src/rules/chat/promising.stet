// Making promises, and keeping them.
part of chat

pub fn Chat.open_promises(self) -> List<Promise> { @promises.filter(promise => promise.is_open()) }

// Asking for more time counts as checking back, so a topic has one countdown at most.
fn Chat.promise(edit self, topic: Topic?, minutes: Minutes, now: Time) {
  @check_back(topic, now)
  @promises.push(Promise { topic, made: now, due: now + minutes * 60 })
  @speak(:agent, now)
}

// A countdown's own buttons keep no wider or narrower one, as a step's reply would.
fn Chat.check_back(edit self, topic: Topic?, now: Time) {
  for edit promise in @promises {
    if promise.is_open() and promise.topic == topic { promise.kept = now }
  }
}

fn Chat.keep_promises(edit self, topic: Topic?, now: Time) {
  claim @promises == (old @promises).map(it => if it.kept is none and it.is_about(topic) {
    Promise { ..it, kept: now }
  } else {
    it
  })

  for edit promise in @promises {
    if promise.is_open() and promise.is_about(topic) { promise.kept = now }
  }
}

fn Chat.topics(self, row: Row) -> List<Topic> {
  row.threads.map(thread => {
    assignment = @guide.assignments[thread]
    Topic { title: assignment.procedure.title, subject: assignment.subject }
  })
}

fn Chat.is_promised(self, row: Row) -> Bool {
  @open_promises().any(promise => @topics(row).any(topic => promise.is_about(topic)))
}

spec fn Chat.is_step_of(self, row: Row, topic: Topic) -> Bool {
  any thread, it in @guide.assignments {
    row.threads.has(thread)
      and it.procedure.title == topic.title
      and it.subject.overlaps(topic.subject)
  }
}

spec fn Chat.has_just_promised(self, minutes: Minutes, now: Time) -> Bool {
  @promises.last() is some(promise) and promise.kept is none and promise.due == now + 60 * minutes
}

// Whether each promise is due when it was in `earlier`, and none has been made or kept since.
pub spec fn Chat.has_countdowns_of(self, earlier: Chat) -> Bool {
  @promises.size == earlier.promises.size and every at, was in earlier.promises {
    (@promises[at].made, @promises[at].due, @promises[at].kept) == (was.made, was.due, was.kept)
  }
}
