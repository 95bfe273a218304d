// The keyboard's shortcuts. One list feeds the keys, the palette and the help sheet.
import router
import widgets/dialog
import widgets/shortcuts { Command }
import ../rules/chat { Chat, Event }
import ../rules/labels { labeled }
import ../rules/last_copy { Source, stock_reply }
import ../rules/prepared
import ../rules/procedure { with_wait }
import ../rules/weave { Key }
import ../state/clipboard
import ../state/cursor
import ../state/library
import ../state/work
import ./closing
import ./promises { usual_length }
import ./up_next

type Action =
  | go_next
  | show_chat(Int)
  | copy_reply(Source, then: Event)
  | mark_done(Key)
  | note(Event)
  | focus(Text)
  | wrap_up
  | show(Panel)

pub type Panel = palette | help

var panel: Panel? = none
var listener = shortcuts.Listener()

live commands: List<Command<Action>> = {
  chat_keys = if router.segments().is_empty() and work.current is some(chat) {
    chat_commands(chat)
  } else {
    []
  }

  desk_commands() + chat_keys + [
    command(:show(:palette), "Find a command", "mod+k"),
    command(:show(:help), "Show these shortcuts", "?"),
  ]
}

fn command(id: Action, label: Str, keys: shortcuts.Keys = "") -> Command<Action> {
  Command { id, label, keys }
}

fn desk_commands() -> List<Command<Action>> {
  var all = List<Command<Action>>()
  if up_next.elsewhere is not none { all.push(command(:go_next, "Go to whoever is next", "n")) }
  for at, chat in work.desk.chats {
    all.push(
      command(:show_chat(chat.id), "Go to {chat.name()}", if at < 9 { "{at + 1}" } else { "" })
    )
  }

  if router.segments().is_empty() {
    all.push(command(:focus("new-chat"), "Open a new chat", "o"))
  }

  all
}

fn chat_commands(chat: Chat) -> List<Command<Action>> {
  promise = Action.copy_reply(
    stock_reply(with_wait(prepared.hold, usual_length)),
    :promise(none, usual_length),
  )
  step_commands(chat)
    + [
      command(:note(:customer_wrote), "{chat.name()} has replied", "r"),
      command(:note(:agent_asked), "Wait on {chat.name()}", "w"),
      command(promise, "Promise to be back in {usual_length} minutes", "p"),
      command(:wrap_up, "Wrap up with {chat.name()}"),
    ]
    + chat.guide.offers(library.procedures).map(
      it => command(
        :note(:assign(it.procedure, :existing(it.subject))),
        labeled("Add “{it.procedure.title}”", chat.guide, it.subject),
      )
    )
}

fn step_commands(chat: Chat) -> List<Command<Action>> {
  entry = cursor.open_entry else {
    text = if chat.guide.assignments.is_empty() { prepared.greeting } else { prepared.farewell }
    return [command(:copy_reply(stock_reply(text), :agent_asked), "Copy the reply", "c")]
  }

  var all = List<Command<Action>>()
  (step, done) = (entry.row.step, Event.carry_out(entry.row.key))
  if entry.is_actionable() and entry.stage != :obsolete {
    if step.kind.is_sent {
      all.push(command(:copy_reply(:step(entry.row), done), "Copy the reply", "c"))
    }

    if step.kind == :task {
      all.push(command(:mark_done(entry.row.key), "Mark the step as done", "d"))
    }
  }

  if step.kind.is_question { all.push(command(:focus("answer"), "Enter the answer", "a")) }
  all
}

fn run(chosen: Action) {
  match chosen {
    :go_next => if up_next.elsewhere is some(place) { up_next.go_to(place.chat) }
    :show_chat(id) => up_next.go_to(id)
    :focus(id) => Window.focus(id)
    :show(shown) => @panel = shown
    else => if work.current is some(chat) { run_in(chat, chosen) }
  }
}

fn run_in(chat: Chat, chosen: Action) {
  match chosen {
    :copy_reply(source, then) => copy_once(chat, source, then)
    :mark_done(key) => mark_once(chat, key)
    :note(event) => work.note(chat.id, event)
    :wrap_up => closing.wrap_up(chat)
    else => {}
  }
}

// A key that's struck twice would otherwise do the next step too, before she had seen it.
const bounce_time = 400ms

action copy_once(chat: Chat, source: Source, then: Event) {
  skip if running

  clipboard.copy_reply(chat, source, then)
  await sleep(bounce_time)
}

action mark_once(chat: Chat, key: Key) {
  skip if running

  work.note_as_seen(chat, :carry_out(key))
  cursor.release()
  await sleep(bounce_time)
}

pub fn press(key: KeyEvent) {
  if key.key == "Escape" and key.in_text_field { return Window.focus("guide") }
  if not key.repeat and @listener.press(key, @commands) is some(chosen) { run(chosen) }
}

pub fn show_help() { @panel = :help }

pub view CommandPanels() {
  if @panel == :palette {
    <shortcuts.Palette commands={@commands} on.run={run(value)} on.close={@panel = none}/>
  } else if @panel == :help {
    <dialog.Dialog aria-label="Shortcuts" on.close={@panel = none}>
      <h2>"Shortcuts"</h2>
      <p class="muted">
        "These are the keys that work right now. Press Escape to leave a field first."
      </p>
      <shortcuts.Sheet commands={@commands}/>
      <footer><button on.click={@panel = none}>"Close"</button></footer>
    </dialog.Dialog>
  }
}
