// All of the procedures, each with its steps.
import icons { Icon }
import widgets/dialog
import ../rules/assignment { assignment_for }
import ../rules/procedure { Procedure }
import ../rules/shelf { unsaved_id }
import ../rules/weave
import ../state/library
import ./kind_icon { KindIcon }
import ./layout { Layout }
import ./threads { Threads }

action delete(procedure: Procedure) {
  skip if running

  detail = "A chat that already has it can still finish it."
  if await dialog.confirm(
    "Delete “{procedure.title}”?",
    detail: detail,
    accept: "Delete",
    is_destructive: true,
  ) {
    library.remove(procedure.id)
  }
}

view LibraryScreen() at "/procedures" in Layout {
  <div class="page">
    <header>
      <hgroup>
        <h1>"Procedures"</h1>
        <p>
          "Questions that have the same name are shared, and are asked once for the customer, order or item that they're about."
        </p>
      </hgroup>
      <a class="button primary" href="/procedures/{unsaved_id}">
        <Icon name={icons.plus}/>
        if library.has_draft(unsaved_id) { "Finish your new procedure" } else { "New procedure" }
      </a>
    </header>
    if library.procedures.is_empty() {
      <p class="empty">"There are no procedures. Write one to begin."</p>
    }
    <div class="shelf">
      for procedure in library.procedures { <ProcedureCard procedure={procedure}/> }
    </div>
  </div>
}

view ProcedureCard(procedure: Procedure) {
  live rows = weave.weave(weave.strands([assignment_for(procedure)]))

  <article data-color={procedure.color.name}>
    <header>
      <h2>{procedure.title}</h2>
      if library.has_draft(procedure.id) { <span class="badge warning">"Unsaved changes"</span> }
      <a class="button small" href="/procedures/{procedure.id}" aria-label="Edit {procedure.title}">
        "Edit"
      </a>
      <button
        class="ghost icon small"
        aria-label="Delete {procedure.title}"
        data-tip="Delete"
        on.click={delete(procedure)}
      >
        <Icon name={icons.trash_2}/>
      </button>
    </header>
    <ol>
      for at, row in @rows key row.key {
        <li>
          <Threads procedures={[procedure]} rows={@rows} at={at} is_done={false}/>
          <KindIcon kind={row.step.kind}/>
          <span class="name">{row.step.title}</span>
          if row.step.only_if is some(condition) { <small>"if “{condition.choice}”"</small> }
        </li>
      }
    </ol>
  </article>
}
