// The end of a chat.
import icons { Icon }
import widgets/dialog
import widgets/toasts
import ../rules/chat { Chat }
import ../rules/desk { Closed }
import ../rules/last_copy { stock_reply }
import ../rules/phrases { listed }
import ../rules/plan { plan }
import ../rules/prepared
import ../state/typing
import ../state/work
import ./reply { CopyButton, Wording }

fn loose_ends(chat: Chat) -> List<Text> {
  (steps, promises) = (plan(chat.guide).count(it => it.stage != :done), chat.open_promises().size)
  var ends = List<Text>()
  if steps > 0 { ends.push(steps.with_noun("step", "steps")) }
  if promises > 0 { ends.push(promises.with_noun("promise", "promises")) }
  ends
}

pub action wrap_up(chat: Chat) {
  overlap if running

  ends = loose_ends(chat)
  if not ends.is_empty() {
    detail = "You'd leave {ends.join(" and ")} open."
    if not await dialog.confirm(
      "Wrap up with {chat.name()}?",
      detail: detail,
      accept: "Wrap up anyway",
    ) {
      return
    }
  }

  closed = work.wrap_up(chat.id) else return
  typing.forget_chat(chat.id)
  if await toasts.show_with_button(what_is_kept(closed), "Undo") { work.restore(closed) }
}

fn what_is_kept(closed: Closed) -> Text {
  (name, kept) = (closed.chat.name(), closed.details_kept)
  if kept.is_empty() { return "Wrapped up with {name}, and erased the answers." }
  "Wrapped up with {name}. Kept the {listed(Set.of(kept).map(detail => detail))} for guarding only, and erased the other answers."
}

pub view WrapUpButton(chat: Chat, children: view(), ...button) {
  <button on.click={wrap_up(chat)} ...>
    <Icon name={icons.check_check}/>
    children()
  </button>
}

pub view Closing(chat: Chat) {
  <section class="stack" id="closing">
    <h2>"Every step is done"</h2>
    <Wording chat={chat} text={prepared.farewell} is_reply/>
    <div class="row">
      <CopyButton
        chat={chat}
        source={stock_reply(prepared.farewell)}
        then={:agent_asked}
        class="primary"
      >
        "Copy goodbye"
      </CopyButton>
      <WrapUpButton chat={chat}>"Wrap up with {chat.name()}"</WrapUpButton>
    </div>
  </section>
}
