// Everything about one chat. It's given that chat and no other.
import avatar { Avatar }
import ../rules/chat { Chat }
import ../rules/last_copy { stock_reply }
import ../rules/prepared
import ../state/work
import ./chess_clock { ChessClock }
import ./closing { Closing, WrapUpButton }
import ./details { Details }
import ./procedure_picker { ProcedurePicker, ProcedureTiles }
import ./promises { PromiseMenu, Reminders }
import ./reply { ClipboardNote, CopyButton, Wording }
import ./steps { Steps }
import ./transcript { LatestMessage, Transcript }

pub view ChatView(chat: Chat) {
  <div class="chat">
    <article>
      <header>
        <div class="top">
          <Avatar name={chat.name()}/>
          <h1>{chat.name()}</h1>
          <ChessClock chat={chat}/>
          <PromiseMenu chat={chat}/>
          <WrapUpButton chat={chat} class="ghost">"Wrap up"</WrapUpButton>
        </div>
        <ProcedurePicker chat={chat}/>
        <Reminders chat={chat}/>
      </header>
      <div class="guide" id="guide" tabindex="-1">
        if chat.guide.assignments.is_empty() {
          <Opening chat={chat}/>
        } else {
          <Steps chat={chat}/>
          if chat.next_step() is none { <Closing chat={chat}/> }
        }
      </div>
      <div class="notes">
        if work.scenes.get(chat.id) is some(scene) {
          <LatestMessage name={chat.name()} scene={scene}/>
        }
        <ClipboardNote chat={chat}/>
      </div>
    </article>
    <aside>
      if work.scenes.get(chat.id) is some(scene) { <Transcript name={chat.name()} scene={scene}/> }
      <Details chat={chat}/>
    </aside>
  </div>
}

view Opening(chat: Chat) {
  <section class="stack">
    <h2>"Say hello"</h2>
    <Wording chat={chat} text={prepared.greeting} is_reply/>
    <div class="row">
      <CopyButton
        chat={chat}
        source={stock_reply(prepared.greeting)}
        then={:agent_asked}
        class="primary"
      >
        "Copy greeting"
      </CopyButton>
    </div>
  </section>
  <section class="stack">
    <h2>"What does {chat.name()} need?"</h2>
    <ProcedureTiles chat={chat}/>
    <p class="muted">
      "Pick one, and add any others above. A question that they share is asked once."
    </p>
  </section>
}
