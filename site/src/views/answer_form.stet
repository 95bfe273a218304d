// Takes the answer to a question, or a correction of it.
import unicode
import ../rules/chat { Chat }
import ../rules/desk { Clash }
import ../rules/phrases { whose }
import ../rules/procedure { Question }
import ../state/typing
import ../state/work

type Problem = empty | refused(Text, List<Clash>)

pub view AnswerForm(
  chat: Chat,
  question: Question,
  label: Str,
  field_id: HtmlName? = none,
  takes_focus: Bool = false,
  on.save,
) {
  var problem: Problem? = none
  live slot = question.slot()
  live answer: Text? = chat.guide.answers.get(@slot)
  live typed = typing.get(chat.id, @slot) else @answer else ""

  // The same answer may be typed over in another field, or corrected in another tab.
  task forget_problem {
    restart on @typed

    @problem = none
  }

  fn save(text: Str) {
    if text.is_empty() {
      @problem = :empty
      return
    }

    work.apply(chat.id, :answer(@slot, text)) catch refusal {
      @problem = :refused(text, refusal.clashes)
      return
    }

    finish()
  }

  fn overrule(text: Str) {
    work.overrule_answer(chat.id, @slot, text)
    finish()
  }

  fn finish() {
    @problem = none
    typing.discard(chat.id, @slot)
    on.save()
  }

  if question.step.choices.is_empty() {
    <form on.submit={save(unicode.trim(@typed))}>
      <input
        id={field_id}
        aria-label={label}
        placeholder={
          if question.step.kind == :ask { "{chat.name()}'s answer" } else { "What you found" }
        }
        autocomplete="off"
        autofocus={takes_focus}
        value={@typed}
        on.input={typing.set(chat.id, @slot, value)}
      />
      <button aria-label="Save {label}">"Save"</button>
    </form>
  } else {
    <div class="choices" role="group" aria-label={label}>
      for at, choice in question.step.choices key at {
        <button
          id={if at == 0 { field_id } else { none }}
          aria-pressed={@answer == choice}
          autofocus={takes_focus and at == 0}
          on.click={save(choice)}
        >
          {choice}
        </button>
      }
    </div>
  }
  if work.scenes.get(chat.id)?.hint(chat, question) is some(hint) and hint != @answer {
    <button class="plain hint" aria-label="Use {hint}" on.click={save(hint)}>
      if question.step.kind == :look_up {
        "The practice store shows "
      } else {
        "{chat.name()} wrote "
      }
      <strong>{hint}</strong>
      <span>"Use it"</span>
    </button>
  }
  if @problem is some(:empty) { <p class="problem" role="alert">"Type the answer first."</p> }
  if @problem is some(:refused(text, clashes)) {
    // It may match more by now, and she has to know of all that she's overruling.
    matched = clashes + work.desk.clashes(chat.id, @slot, text)
    <div class="refusal">
      <p class="problem" role="alert">"That's {whose(matched)}, so it wasn't saved."</p>
      <button class="small" on.click={overrule(text)}>"It belongs here"</button>
    </div>
  }
}
