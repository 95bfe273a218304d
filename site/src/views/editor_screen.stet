// Writes a new procedure, or changes one.
import icons { Icon }
import router
import extra/sortable { Sortable }
import widgets/dialog
import widgets/menus
import widgets/toasts
import ../rules/phrases { quoted }
import ../rules/procedure { Color, Kind, Procedure, Step, wait_blank }
import ../rules/review
import ../rules/sharing { SharedChange }
import ../rules/shelf { add_step, unsaved_id }
import ../state/library
import ./layout { Layout }
import ./step_editor { StepEditor }

view EditorScreen(id: Int) at "/procedures/{id}" in Layout {
  if library.working_copy(id) is some(draft) {
    <Editor draft={draft}/>
  } else {
    <p class="empty">"There's no such procedure. " <a href="/procedures">"See them all"</a></p>
  }
}

view Editor(draft: Procedure) {
  var has_tried_to_save = false
  live problems = if @has_tried_to_save { library.shelf.problems(draft) } else { [] }

  // `draft` is as it was last drawn, and a field that's being left may have changed it since.
  fn change(make_change: fn(edit Procedure)) {
    var newest = library.working_copy(draft.id) else return
    make_change(edit newest)
    library.keep_draft(newest)
  }

  fn replace_step(step: Step) {
    change(it => if it.steps.find_where(other => other.id == step.id) is some(at) {
      it.steps[at] = step
    })
  }

  fn save() {
    changes = library.shared_changes(draft.id)
    if not changes.is_empty()
        and not await dialog.confirm(
          "Change the other procedures too?",
          detail: "{changes.flat_map(described).join(" ")} Their wordings and the chats under way stay as they are.",
          accept: "Change them all",
        ) {
      return
    }

    if library.is_overtaken(draft.id)
        and not await dialog.confirm(
          "Replace the newer version?",
          detail: "This procedure was changed in another tab after you began. Saving loses those changes.",
          accept: "Replace",
          is_destructive: true,
        ) {
      return
    }

    newest = library.working_copy(draft.id) else return
    if library.save(newest, changes) {
      toasts.show("Saved. Chats that already have it keep the version that they began with.")
      return router.push("/procedures")
    }

    if library.shelf.problems(newest).is_empty() {
      return toasts.show(
        "Not saved: another tab has just changed a procedure that shares a question. Save again.",
        kind: :error,
      )
    }

    @has_tried_to_save = true
    await next_draw()
    Window.focus_match(".problem", 0)
  }

  fn discard() {
    library.discard_draft(draft.id)
    router.push("/procedures")
  }

  <div class="page editor" data-color={draft.color.name}>
    <h1>
      if draft.id == unsaved_id { "New procedure" } else { "Edit a procedure" }
    </h1>
    <div class="row about">
      <label>
        "Title" <input value={draft.title} on.input={change(it => it.title = copy value)}/>
      </label>
      <ColorPicker chosen={draft.color} on.pick={change(it => it.color = value)}/>
    </div>
    for problem in @problems if problem.step is none key problem.message {
      <p class="alert danger problem" tabindex="-1">{problem.message}</p>
    }
    <Sortable
      items={draft.steps}
      id={step => step.id}
      name={step => step.title}
      label="Steps"
      by_handle_only
      on.move={change(it => value.apply(edit it.steps, step => step.id))}
    >
      view row(step) {
        <StepEditor
          step={step}
          draft={draft}
          problem={@problems.first_where(it => it.step == step.id)?.message}
          on.change={replace_step(value)}
          on.remove={change(it => it.steps.retain(other => other.id != step.id))}
        />
      }
    </Sortable>
    <footer class="row">
      <AddStep draft={draft} on.add={change(it => add_step(edit it, value))}/>
      <button class="ghost end" on.click={discard()}>"Discard changes"</button>
      <button class="primary" on.click={await save()}>"Save"</button>
    </footer>
  </div>
}

fn described(change: SharedChange) -> List<Text> {
  (was, now, others) = (change.was, change.now, quoted(change.procedures))
  added = now.choices.filter(choice => not was.choices.has(choice))
  removed = was.choices.filter(choice => not now.choices.has(choice))
  var sentences: List<Text> = ["{now.title} is also in {others}."]

  // A saved step can depend only on a choice that's offered, so none of them has one for these.
  if not added.is_empty() {
    have = if change.procedures.size == 1 { "has" } else { "have" }
    sentences.push("{others} {have} no step for {quoted(added)}.")
  }

  if not removed.is_empty() {
    sentences.push("{quoted(removed)} will no longer be offered.")
  }

  if now.is_ticked != was.is_ticked {
    will = if now.is_ticked { "will" } else { "will no longer" }
    sentences.push("Its answer {will} be kept out of other chats.")
  }

  if now.scope != was.scope {
    sentences.push("It will be about {now.scope.label}, and not {was.scope.label}.")
  }

  sentences
}

view ColorPicker(chosen: Color, on.pick: Color) {
  <div class="colors" role="radiogroup" aria-label="Color">
    for color in Color.all {
      <input
        type="radio"
        name="color"
        data-color={color.name}
        aria-label={color.name}
        checked={color == chosen}
        on.change={on.pick(color)}
      />
    }
  </div>
}

table purpose(kind: Kind) -> Str {
  :ask     => "Ask the customer something"
  :look_up => "Look something up"
  :task    => "Do something in the store"
  :say     => "Tell the customer something"
  :promise => "Promise to check back"
}

fn blank_step(kind: Kind) -> Step {
  if kind != :promise { return Step { id: 0, kind, title: "", wording: "" } }
  Step {
    id: 0,
    kind,
    title: "Promise to check back",
    wording: "I'll check back with you in {wait_blank}.",
  }
}

view AddStep(draft: Procedure, on.add: Step) {
  live shareable = library.shelf.questions().filter(question => {
    not draft.steps.any(step => review.is_about(step, question.detail()))
  })

  <menus.Menu>
    view label() { <Icon name={icons.plus}/> "Add a step" }
    for kind in Kind.all {
      <menus.MenuItem on.click={on.add(blank_step(kind))}>{purpose(kind)}</menus.MenuItem>
    }
  </menus.Menu>
  <menus.Menu disabled={@shareable.is_empty()}>
    view label() { <Icon name={icons.git_merge}/> "Share a question" }
    for question in @shareable key question.title {
      <menus.MenuItem on.click={on.add(question)}>{question.title}</menus.MenuItem>
    }
  </menus.Menu>
}
