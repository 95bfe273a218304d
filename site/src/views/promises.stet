// Making a promise to check back, and the countdowns for those that are open.
import icons { Icon }
import widgets/menus
import ../rules/chat { Chat }
import ../rules/labels { labeled }
import ../rules/last_copy { stock_reply }
import ../rules/prepared
import ../rules/procedure { Minutes, with_wait }
import ../rules/promise { Promise }
import ../rules/queue
import ../rules/subject { Subject }
import ../state/clipboard
import ../state/clock
import ../state/work
import ./reply { CopyButton, Wording }
import ./words

const lengths: List<Minutes> = [1, 2, 5, 10]

pub const usual_length: Minutes = 2

fn make_promise(chat: Chat, minutes: Minutes) {
  clipboard.copy_reply(
    chat,
    stock_reply(with_wait(prepared.hold, minutes)),
    :promise(none, minutes),
  )
}

pub view PromiseMenu(chat: Chat) {
  <menus.Menu>
    view label() { <Icon name={icons.timer}/> "Promise" }
    for minutes in lengths {
      <menus.MenuItem on.click={make_promise(chat, minutes)}>
        "Copy “back in {minutes.with_noun("minute", "minutes")}”"
      </menus.MenuItem>
    }
  </menus.Menu>
}

pub view Reminders(chat: Chat) {
  // Only its position tells a promise from another, since a move can give two the same topic.
  open = List.filled_by(chat.promises.size, at => at).filter(at => chat.promises[at].is_open())

  for at in open.sorted_by(it => chat.promises[it].due) key at {
    <Countdown chat={chat} promise={chat.promises[at]}/>
  }
  if queue.place_of(chat, clock.now).need == :nudge {
    <div class="reminder quiet">
      <p>"{chat.name()} has gone quiet."</p>
      <CopyButton
        chat={chat}
        source={stock_reply(prepared.nudge)}
        then={:agent_asked}
        class="small"
      >
        "Copy “still there?”"
      </CopyButton>
      <IfMatched chat={chat} text={prepared.nudge}/>
    </div>
  }
  for minutes in lengths {
    text = with_wait(prepared.hold, minutes)
    if clipboard.stopped == (chat.id, text) {
      <div class="reminder">
        <div class="reply"><Wording chat={chat} text={text} is_reply/></div>
        <CopyButton
          chat={chat}
          source={stock_reply(text)}
          then={:promise(none, minutes)}
          class="small"
        >
          "Copy promise"
        </CopyButton>
        <button class="small" on.click={clipboard.forget_stopped()}>"Cancel"</button>
      </div>
    }
  }
}

// A reply that's usually copied unseen is shown if it's withheld, and once that's overruled.
view IfMatched(chat: Chat, text: Str, subject: Subject = :customer) {
  if work.desk.draft(chat, text, subject) is :withheld(_)
      or chat.has_overruled_reply(text, subject) {
    <div class="reply"><Wording chat={chat} text={text} subject={subject} is_reply/></div>
  }
}

view Countdown(chat: Chat, promise: Promise) {
  live left = promise.due - clock.now
  live percent_left = (100 * @left / max(promise.due - promise.made, 1)).clamp(0, 100)
  live more_time = with_wait(prepared.more_time, usual_length)
  live subject = promise.topic?.subject else Subject.customer
  live lateness = promise.lateness(chat.turns, clock.now)

  <div class="reminder" class.is-due={@left <= queue.warning_time}>
    <svg viewBox="0 0 36 36" aria-hidden="true">
      <circle class="track" cx="18" cy="18" r="15"/>
      <circle
        class="left"
        cx="18"
        cy="18"
        r="15"
        pathLength="100"
        stroke-dasharray="{@percent_left} 100"
      />
    </svg>
    <p>
      <strong role="timer">"Promise {words.countdown(promise.due, clock.now)}"</strong>
      <small>
        if promise.topic is some(topic) {
          "{labeled(topic.title, chat.guide, topic.subject)}"
        } else {
          "To check back"
        }
        if @lateness > 0 {
          " · {words.stopwatch(@lateness)} late"
        } else if @left < 0 {
          " · not late, as you were waiting on {chat.name()}"
        }
      </small>
    </p>
    <div class="row">
      <CopyButton
        chat={chat}
        source={stock_reply(@more_time, subject: @subject)}
        then={:promise(promise.topic, usual_length)}
        class="small"
      >
        "Ask for {usual_length} more minutes"
      </CopyButton>
      <button class="small" on.click={work.note(chat.id, :check_back(promise.topic))}>
        "I've checked back"
      </button>
    </div>
    <IfMatched chat={chat} text={@more_time} subject={@subject}/>
  </div>
}
