// The fields of one step of a procedure.
import icons { Icon }
import widgets/combobox { MultiSelect, Option }
import ../rules/procedure { Condition, Procedure, Step, max_minutes }
import ../rules/review
import ../rules/subject { Scope }
import ../state/library
import ./kind_icon { KindIcon }

pub view StepEditor(step: Step, draft: Procedure, problem: Text?, on.change: Step, on.remove) {
  var has_chosen_scope = false
  live before = draft.steps[..draft.steps.find_where(it => it.id == step.id) else 0]
  live number = @before.size + 1

  // What a new question is about follows its name, until the agent says otherwise.
  fn rename(title: Text) {
    var renamed = Step { ..step, title }
    if step.id < 0
        and not @has_chosen_scope
        and step.scope == library.shelf.scope_for(step.detail()) {
      renamed.scope = library.shelf.scope_for(renamed.detail())
    }

    on.change(renamed)
  }

  fn choose_scope(scope: Scope) {
    @has_chosen_scope = true
    on.change(Step { ..step, scope })
  }

  <div class="fields">
    <div class="top">
      <span class="kind"><KindIcon kind={step.kind}/>{step.kind.label}</span>
      <input
        aria-label="Name of step {@number}"
        placeholder={
          if step.kind.is_question { "What it finds out, such as Size" } else { "A short name" }
        }
        autofocus={step.title.is_empty()}
        value={step.title}
        on.input={rename(value)}
      />
      <button class="ghost icon" aria-label="Remove step {@number}" on.click={on.remove()}>
        <Icon name={icons.x}/>
      </button>
    </div>
    <textarea
      aria-label="Wording of step {@number}"
      placeholder={
        if step.kind.is_sent { "What to send to the customer" } else { "What the agent has to do" }
      }
      value={step.wording}
      on.input={on.change(Step { ..step, wording: value })}
    ></textarea>
    <div class="blanks">
      <small>"Add a blank:"</small>
      for at, detail in review.known_details(step, @before) if not detail.is_empty() key at {
        <button
          class="small"
          aria-label="Add [{detail}] to step {@number}"
          on.click={on.change(Step { ..step, wording: "{step.wording}[{detail}]" })}
        >
          {detail}
        </button>
      }
    </div>
    if step.kind.is_question {
      <label class="inline">
        "About"
        <select
          aria-label="What step {@number} is about"
          value={step.scope}
          on.change={choose_scope(value)}
        >
          for scope in Scope.all { <option value={scope.name}>{scope.label}</option> }
        </select>
      </label>
      if step.scope != :customer or not step.second_wording.is_empty() {
        <label>
          <small>"Second wording, for a later order or item"</small>
          <textarea
            aria-label="Second wording of step {@number}"
            placeholder="The same as the first"
            value={step.second_wording}
            on.input={on.change(Step { ..step, second_wording: value })}
          ></textarea>
        </label>
      }
      <QuestionFields step={step} draft={draft} number={@number} on.change={on.change(value)}/>
    }
    if step.kind == :promise {
      <label class="inline">
        "Minutes"
        <input
          type="number"
          min="1"
          max={max_minutes}
          value={step.minutes}
          on.change={on.change(Step { ..step, minutes: value })}
        />
      </label>
    }
    <ConditionField step={step} before={@before} on.change={on.change(value)}/>
    if problem is some(message) {
      <p class="alert danger problem" tabindex="-1">{message}</p>
    }
  </div>
}

view QuestionFields(step: Step, draft: Procedure, number: Int, on.change: Step) {
  live sharers = library.shelf.others(draft.id)
    .filter(other => { other.steps.any(it => review.is_about(it, step.detail())) })

  // Two customers can make the same choice, so it can't be what points to one of them.
  fn set_choices(choices: List<Text>) {
    on.change(Step { ..step, choices, is_ticked: step.is_ticked and choices.is_empty() })
  }

  <MultiSelect
    aria-label="Choices of step {number}"
    placeholder={
      if step.choices.is_empty() { "Choices, if it has any, with commas between" } else { "" }
    }
    allows_custom
    options={[]}
    chosen={step.choices.map(choice => Option { value: choice, label: choice })}
    on.change={set_choices(value.map(option => option.value))}
  />
  if step.choices.is_empty() {
    <label>
      <input
        type="checkbox"
        checked={step.is_ticked}
        on.change={on.change(Step { ..step, is_ticked: checked })}
      />
      "The answer points to one customer, so keep it out of other chats"
    </label>
  }
  if not @sharers.is_empty() {
    <small>"Shared with: {@sharers.map(other => other.title).join(", ")}"</small>
  }
}

view ConditionField(step: Step, before: [Step], on.change: Step) {
  live offered = review.forks(before).flat_map(fork => {
    fork.choices.map(choice => Condition { detail: fork.detail(), choice })
  })

  // A condition whose question has gone is still listed, so that it can be seen and changed.
  live conditions: List<Condition> = if step.only_if is some(own) and not @offered.has(own) {
    @offered + [own]
  } else {
    @offered
  }

  live chosen = @conditions.find_where(condition => condition == step.only_if) else -1

  if not @conditions.is_empty() {
    <label class="inline">
      "Needed"
      <select
        aria-label="When step {before.size + 1} is needed"
        value={@chosen}
        on.change={on.change(Step { ..step, only_if: @conditions.get(value) })}
      >
        <option value="-1">"always"</option>
        for at, condition in @conditions key at {
          <option value={at}>"if the {condition.detail} is “{condition.choice}”"</option>
        }
      </select>
    </label>
  }
}
