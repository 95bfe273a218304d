// The open chats. They keep their order, so that the agent always finds each in the same place.
import avatar { Avatar }
import icons { Icon }
import ../rules/chat { Chat }
import ../rules/labels { labeled }
import ../rules/plan { plan }
import ../rules/queue
import ../state/clock
import ../state/work
import ./timeline { Timeline }
import ./words

pub view ChatList() {
  <section class="chats" aria-label="Open chats">
    <ul>
      for chat in work.desk.chats { <li><ChatCard chat={chat}/></li> }
    </ul>
    <div class="more">
      <NewChat/>
      if work.desk.chats.any(chat => work.scenes.has(chat.id)) {
        <button class="ghost small" on.click={work.end_practice()}>"End practice"</button>
      }
    </div>
  </section>
}

view ChatCard(chat: Chat) {
  live place = queue.place_of(chat, clock.now)
  live entries = plan(chat.guide)
  live reopened = chat.steps_reopened()

  <button
    class="plain chat-card"
    data-need={@place.need.name}
    aria-label="Chat with {chat.name()}"
    aria-describedby="reason-{chat.id}"
    aria-current={if work.current?.id == chat.id { "true" }}
    on.click={work.show(chat.id)}
  >
    <Avatar name={chat.name()}/>
    <span class="who">
      <strong>{chat.name()}</strong>
      if work.next?.chat == chat.id { <span class="next-flag">"Next"</span> }
    </span>
    <span class="reason" id="reason-{chat.id}">{words.reason(@place, clock.now)}</span>
    <Timeline class="strip" turns={chat.turns}/>
    <span class="foot">
      <span class="dots">
        for at, assignment in chat.guide.assignments key at {
          procedure = assignment.procedure
          <span
            class="swatch"
            data-color={procedure.color.name}
            data-tip={labeled(procedure.title, chat.guide, assignment.subject)}
          ></span>
        }
      </span>
      <span class="count">
        if @entries.is_empty() {
          "No procedures yet"
        } else {
          "{@entries.count(entry => entry.stage == :done)} of {@entries.size}"
        }
        if @reopened > 0 { <strong>" · {@reopened} reopened"</strong> }
      </span>
    </span>
  </button>
}

pub view NewChat() {
  var name = ""

  fn open() {
    if @name.is_blank() { return Window.focus("new-chat") }
    work.open_chat(@name.trim())
    @name = ""
    Window.focus("guide")
  }

  <form class="new-chat" on.submit={open()}>
    <input
      id="new-chat"
      aria-label="New customer's name"
      placeholder="Their name"
      autocomplete="off"
      value={edit @name}
    />
    <button><Icon name={icons.plus}/>"Open chat"</button>
  </form>
}
