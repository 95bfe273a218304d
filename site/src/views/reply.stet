// Shows a filled wording, and copies it.
import icons { Icon }
import ../rules/chat { Chat, Event }
import ../rules/last_copy { Source }
import ../rules/phrases { whose }
import ../rules/subject { Subject }
import ../rules/wording { Part }
import ../state/clipboard
import ../state/work

// A reply is drawn as a speech bubble, and an instruction for the agent as plain text.
pub view Wording(chat: Chat, text: Str, subject: Subject = :customer, is_reply: Bool = false) {
  match work.desk.draft(chat, text, subject) {
    :ready(reply) => <p class="wording" class.bubble={is_reply}><Parts parts={reply.parts}/></p>
    :incomplete(parts) => <p class="wording" class.bubble={is_reply}><Parts parts={parts}/></p>
    :withheld(clashes) => <div class="alert danger withheld">
      <p role="alert">
        "This is withheld, because it has {whose(clashes)} in it. Correct whichever answer or procedure is wrong, if any is."
      </p>
      <button class="small" on.click={work.overrule_reply(chat, text, subject)}>
        "It belongs here"
      </button>
    </div>
  }
}

pub view Parts(parts: [Part]) {
  for at, part in parts key at {
    match part {
      :words(words) => "{words}"
      :answer(answer) => <mark>{answer}</mark>
      :missing(detail) => <span class="blank">{detail}</span>
    }
  }
}

pub view CopyButton(chat: Chat, source: Source, then: Event, children: view(), ...button) {
  <button
    type="button"
    disabled={work.desk.draft(chat, source.wording(), source.subject()) is not :ready(_)}
    on.click={clipboard.copy_reply(chat, source, then)}
    ...
  >
    <Icon name={icons.copy_icon}/>
    children()
  </button>
}

// Pasting into the wrong window is the likeliest leak of all, so say whose reply was copied last.
pub view ClipboardNote(chat: Chat) {
  <footer role="status">
    if clipboard.owner is some(owner) {
      if owner != chat.id {
        name = work.desk.name_of(owner) else "another customer"
        <Warning>"The last reply you copied is {name}'s. Don't paste it in this chat."</Warning>
      } else if clipboard.copied is some(copied) {
        if not copied.is_up_to_date(work.desk, chat) {
          <Warning>"The last reply you copied is out of date. Don't paste it."</Warning>
        } else {
          <p class="own">
            <Icon name={icons.clipboard_check}/>
            <span>"Copied for {chat.name()}: {copied.reply.text()}"</span>
          </p>
        }
      } else {
        // This tab hasn't got the text, so it can't tell whether it's up to date.
        <p class="muted">"The last reply you copied is {chat.name()}'s."</p>
      }
    }
  </footer>
}

view Warning(children: view()) {
  <p class="warning"><Icon name={icons.clipboard_x}/><span>children()</span></p>
}
