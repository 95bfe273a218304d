// Takes the answer to a question, or a correction of it.
import unicode
import ../rules/chat { Chat }
import ../rules/phrases { whose }
import ../rules/procedure { Step }
import ../state/typing
import ../state/work

pub view AnswerForm(
  chat: Chat,
  question: Step,
  label: Str,
  field_id: HtmlName? = none,
  takes_focus: Bool = false,
  on.save,
) {
  var problem: Text? = none
  live detail = question.detail()
  live answer: Text? = chat.guide.answers.get(@detail)
  live typed = typing.get(chat.id, @detail) else @answer else ""

  fn save(text: Str) {
    if text.is_empty() {
      @problem = "Type the answer first."
      return
    }

    work.apply(chat.id, :answer(@detail, text)) catch refusal {
      @problem = "That's {whose(refusal.clashes)}, so it wasn't saved. If it belongs here, correct or wrap up that chat first."
      return
    }

    @problem = none
    typing.discard(chat.id, @detail)
    on.save()
  }

  if question.choices.is_empty() {
    <form on.submit={save(unicode.trim(@typed))}>
      <input
        id={field_id}
        aria-label={label}
        placeholder={
          if question.kind == :ask { "{chat.name()}'s answer" } else { "What you found" }
        }
        autocomplete="off"
        autofocus={takes_focus}
        value={@typed}
        on.input={
          typing.set(chat.id, @detail, value)
          @problem = none
        }
      />
      <button aria-label="Save {label}">"Save"</button>
    </form>
  } else {
    <div class="choices" role="group" aria-label={label}>
      for at, choice in question.choices key at {
        <button
          id={if at == 0 { field_id } else { none }}
          aria-pressed={@answer == choice}
          autofocus={takes_focus and at == 0}
          on.click={save(choice)}
        >
          {choice}
        </button>
      }
    </div>
  }
  if work.scenes.get(chat.id)?.hint(question) is some(hint) and hint != @answer {
    <button class="plain hint" aria-label="Use {hint}" on.click={save(hint)}>
      if question.kind == :look_up { "The practice store shows " } else { "{chat.name()} wrote " }
      <strong>{hint}</strong>
      <span>"Use it"</span>
    </button>
  }
  if @problem is some(message) { <p class="problem" role="alert">{message}</p> }
}
