// Who is waiting on whom. Asking and answering move it along, and a press does so by hand.
import ../rules/chat { Chat }
import ../state/clock
import ../state/work
import ./words { stopwatch }

pub view ChessClock(chat: Chat) {
  <div class="chess-clock" role="group" aria-label="Who is waiting on whom">
    <button
      class="plain agent"
      aria-pressed={chat.turns.party == :agent}
      data-tip="Your delay so far. Press this when {chat.name()} writes."
      on.click={work.note(chat.id, :customer_wrote)}
    >
      <span>"Waiting on you"</span>
      <div>
        <time>{stopwatch(chat.turns.time_of(:agent, clock.now))}</time> <small>" in all"</small>
      </div>
    </button>
    <button
      class="plain customer"
      aria-pressed={chat.turns.party == :customer}
      data-tip="This never counts as your delay. Press it when you've asked something in your own words."
      on.click={work.note(chat.id, :agent_asked)}
    >
      <span>"Waiting on {chat.name()}"</span>
      <div>
        <time>{stopwatch(chat.turns.time_of(:customer, clock.now))}</time> <small>" in all"</small>
      </div>
    </button>
  </div>
}
