// The inside of a step: its wording, what can be done with it, and a field for its answer.
import ../rules/chat { Chat, Event }
import ../rules/labels { labeled }
import ../rules/plan { Entry }
import ../state/cursor
import ../state/work
import ./answer_form { AnswerForm }
import ./reply { CopyButton, Wording }

pub view StepCard(chat: Chat, entry: Entry, is_open: Bool) {
  live step = entry.row.step

  <div class="inside">
    if entry.is_open_again() { <WhyReopened chat={chat} entry={entry}/> }
    if entry.stage != :obsolete {
      <Wording
        chat={chat}
        text={@step.full_wording()}
        subject={entry.row.subject}
        is_reply={@step.kind.is_sent}
      />
    }
    if entry.stage == :obsolete {
      <div class="row">
        <StepButton chat={chat} does={:take_back(entry.row.key)} class="primary">
          "I've taken it back"
        </StepButton>
      </div>
    } else if entry.is_ready {
      <div class="row buttons"><Buttons chat={chat} entry={entry}/></div>
    } else if entry.stage != :done {
      <small class="muted">
        "This waits for the steps above it."
        if @step.kind.is_question { " If you have the answer already, you can enter it now." }
      </small>
    }
    if @step.kind.is_question {
      <AnswerForm
        chat={chat}
        question={entry.row.question()}
        label={labeled(@step.title, chat.guide, entry.row.about())}
        field_id={if is_open { "answer" } else { none }}
        on.save={cursor.release()}
      />
    }
  </div>
}

view WhyReopened(chat: Chat, entry: Entry) {
  <div class="why" class.obsolete={entry.stage == :obsolete}>
    for at, change in chat.guide.changes(entry.row.key) key at {
      <p>
        "The {change.detail} was "
        <del>{change.was}</del>
        if change.now is some(now) {
          ", and is now "
          <strong>{now}</strong> "."
        } else {
          " before the move, and isn't known here yet."
        }
      </p>
    }
    if chat.guide.stray_answer(entry.row) is some(answer) {
      <p>"“{answer}” isn't one of the choices, so choose again."</p>
    }
    if entry.stage == :obsolete {
      <p>
        "So this step no longer applies. "
        if entry.row.step.kind.is_sent {
          "Let {chat.name()} know."
        } else {
          "Undo it in the store."
        }
      </p>
    }
  </div>
}

view Buttons(chat: Chat, entry: Entry) {
  live key = entry.row.key
  live kind = entry.row.step.kind
  live can_stand = entry.stage == :reopened and chat.guide.stray_answer(entry.row) is none

  if entry.stage == :reopened and @kind == :ask {
    // The question has been put once already, so putting it again is the second choice.
    if @can_stand {
      <StepButton chat={chat} does={:let_stand(@key)} class="primary">"It still stands"</StepButton>
    }
    <CopyButton chat={chat} source={:step(entry.row)} then={:carry_out(@key)}>
      "Ask again"
    </CopyButton>
  } else if entry.is_actionable() {
    if @kind.is_sent {
      <CopyButton chat={chat} source={:step(entry.row)} then={:carry_out(@key)} class="primary">
        if @kind == :ask { "Copy question" } else { "Copy reply" }
      </CopyButton>
      <StepButton chat={chat} does={:carry_out(@key)} class="ghost">"I wrote it myself"</StepButton>
    } else if @kind == :task {
      <StepButton chat={chat} does={:carry_out(@key)} class="primary">"Mark as done"</StepButton>
    }
    if @can_stand {
      <StepButton chat={chat} does={:let_stand(@key)}>"It still stands"</StepButton>
    }
  } else {
    if @kind.is_sent and (entry.stage == :awaiting or not @kind.is_question) {
      <CopyButton chat={chat} source={:step(entry.row)} then={:copy_again(@key)} class="small">
        "Copy again"
      </CopyButton>
    }
    if not @kind.is_question {
      <StepButton chat={chat} does={:take_back(@key)} class="small ghost">
        "Mark as not done"
      </StepButton>
    }
  }
}

view StepButton(chat: Chat, does: Event, children: view(), ...button) {
  <button
    on.click={
      work.note_as_seen(chat, does)
      cursor.release()
    }
    ...
  >
    children()
  </button>
}
