// Says who needs the agent next.
import ./chat { Chat, Event }
import ./turns { Time }

// A promise goes to the front this many seconds before it's due, so that there's time to keep it.
pub const warning_time = 30

// A customer who has been quiet for this many seconds may have gone.
pub const quiet_time = 180

// The most pressing comes first.
pub type Need = promise_due | reply | promise_ahead | nudge | nothing

// `time` is when the promise is due, or else when the wait or the quiet began. Earlier is more
// pressing.
pub data Place { key chat: Int, need: Need, time: Time }

pub fn place_of(chat: Chat, now: Time) -> Place {
  claim result.chat == chat.id
  claim every promise in chat.promises {
    if promise.kept is none and promise.due <= now + 30 {
      result.need == :promise_due and result.time <= promise.due
    }
  }

  claim if result.need == :promise_due { result.time <= now + 30 }
  claim if result.need is :promise_due | :promise_ahead {
    any promise in chat.promises { promise.kept is none and promise.due == result.time }
  }

  // A customer who is waiting for a reply takes their place by how long they've waited, promise or
  // no.
  claim if chat.customer_wrote_last() and chat.turns.party == :agent {
    result.need == :promise_due or (result.need == :reply and result.time == chat.waiting_since())
  }

  claim if result.need == :nudge { now >= chat.last_answer_at + 180 }
  claim (result.need is :nudge | :nothing)
    == (chat.turns.party == :customer
      and chat.last_word != :customer
      and chat.promises.all(promise => promise.kept is not none))

  (id, since, has_written) = (chat.id, chat.waiting_since(), chat.is_owed_reply())
  if chat.open_promises().min_by(promise => promise.due) is some(soonest) {
    if soonest.due <= now + warning_time {
      return Place { chat: id, need: :promise_due, time: soonest.due }
    }

    // A customer who was asked to wait is owed nothing sooner, unless they've written since.
    if not has_written {
      return Place { chat: id, need: :promise_ahead, time: soonest.due }
    }
  }

  if has_written or chat.turns.party == :agent {
    return Place { chat: id, need: :reply, time: since }
  }

  if now - chat.quiet_since() >= quiet_time {
    return Place { chat: id, need: :nudge, time: chat.quiet_since() }
  }

  Place { chat: id, need: :nothing, time: since }
}

// A tie goes to the chat that was opened first.
pub fn queue(chats: [Chat], now: Time) -> List<Place> {
  claim is_permutation(result, chats.map(chat => place_of(chat, now)))
  claim every later in 0..result.size {
    every earlier in 0..later {
      (first, second) = (result[earlier], result[later])
      Int(first.need) < Int(second.need)
        or (first.need == second.need and first.time <= second.time)
    }
  }

  chats.map(chat => place_of(chat, now)).sorted_by(place => (Int(place.need), place.time))
}

// The order that README.md gives. The claims above go by the order of Need's cases.
pub proof fn needs_are_in_order() {
  claim Int(Need.promise_due)
    < Int(Need.reply)
    < Int(Need.promise_ahead)
    < Int(Need.nudge)
    < Int(Need.nothing)
}

pub fn up_next(chats: [Chat], now: Time) -> Place? {
  // Nothing comes before a promise that has run out, except one that ran out sooner.
  claim every chat in chats {
    every promise in chat.promises {
      if promise.kept is none and promise.due <= now {
        result is some(next) and next.need == :promise_due and next.time <= promise.due
      }
    }
  }

  // While anyone is waiting for her, she's never told to rest, or to chase a quiet customer.
  claim every chat in chats {
    if chat.turns.party == :agent {
      result is some(next) and next.need is not (:nudge | :nothing)
    }
  }

  claim every chat in chats {
    place = place_of(chat, now)
    if result is some(next) {
      Int(next.need) < Int(place.need) or (next.need == place.need and next.time <= place.time)
    } else {
      place.need == :nothing
    }
  }

  claim if result is some(next) {
    any chat in chats { next == place_of(chat, now) }
  }

  first = try queue(chats, now).first()
  if first.need == :nothing { none } else { first }
}

// Whether an open promise has come within `warning_time` of being due, after `from` and by `to`.
pub fn any_promise_nears(chats: [Chat], from: Int, to: Int) -> Bool {
  claim result == any chat in chats {
    any promise in chat.promises { promise.kept is none and from < promise.due - 30 <= to }
  }

  chats.any(chat => chat.open_promises().any(it => from < it.due - warning_time <= to))
}

// From end to end: whatever happens in a chat, if it leaves the customer with the last word and the
// agent with a step to do, she isn't told that all is clear.
pub proof fn nobody_is_forgotten(chats: [Chat], before: Chat, event: Event, at: Time, now: Time) {
  spec chat = before.after(event, at)

  require chats.has(chat) and chat.has_work()
  require before.is_answered_by(event) or chat.customer_wrote_last()

  claim up_next(chats, now) is some(next) and next.need is not (:nudge | :nothing)
}

// A customer who is waiting for a reply never goes further back in the queue by writing.
pub proof fn writing_costs_no_place(before: Chat, event: Event, now: Time) {
  spec place = place_of(before, now)

  require before.turns.party == :agent and place.need == :reply
  require event is :customer_wrote or before.is_answered_by(event)
  require now >= place.time

  claim if before.after(event, now) returns chat and chat.turns.party == :agent {
    place_of(chat, now) == place
  }
}

// Nobody is called quiet within three minutes of an answer that they gave, asked for or not.
pub proof fn an_answer_ends_the_quiet(before: Chat, event: Event, at: Time, now: Time) {
  require before.is_answered_by(event) or before.is_first_told_by(event)
  require now < at + 180
  claim if before.after(event, at) returns chat { place_of(chat, now).need != :nudge }
}
