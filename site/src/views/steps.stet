// A chat's woven guide.
import icons { Icon }
import ../rules/answers { answer_for }
import ../rules/chat { Chat }
import ../rules/labels { labeled }
import ../rules/plan { Entry, plan }
import ../rules/subject { Slot }
import ../rules/weave
import ../state/cursor
import ./kind_icon { KindIcon }
import ./step_card { StepCard }
import ./subject_tag { SubjectTag }
import ./threads { Threads }

pub view Steps(chat: Chat) {
  live entries = plan(chat.guide)
  live rows = @entries.map(entry => entry.row)
  live procedures = chat.guide.assignments.map(it => it.procedure)
  live saved = weave.repeats_saved(@rows)

  task follow_open_step {
    restart on cursor.open_key

    await next_draw()
    Window.scroll_into_view(if cursor.open_key is none { "closing" } else { "open-step" })
  }

  <section>
    <p class="progress">
      "{@entries.count(entry => entry.stage == :done)} of {@entries.size.with_noun("step", "steps")} done"
      if @saved > 0 {
        " · {@saved.with_noun("repeat question", "repeat questions")} saved"
      }
    </p>
    <ol class="steps" aria-label="Steps">
      for at, entry in @entries key entry.row.key {
        is_open = cursor.open_key == entry.row.key
        is_expanded = is_open or entry.stage == :awaiting
        <li
          class="step"
          id={if is_open { "open-step" }}
          data-stage={entry.stage.name}
          class.is-ready={entry.is_ready}
          class.is-expanded={is_expanded}
        >
          <Threads procedures={@procedures} rows={@rows} at={at} is_done={entry.stage == :done}/>
          <div class="body">
            <button
              class="plain heading"
              aria-label="Step: {labeled(entry.row.step.title, chat.guide, entry.row.about())}"
              aria-expanded={is_expanded}
              on.click={cursor.toggle(chat.id, entry.row.key)}
            >
              <Heading chat={chat} entry={entry}/>
            </button>
            if is_expanded {
              <StepCard chat={chat} entry={entry} is_open={is_open}/>
            }
          </div>
        </li>
      }
    </ol>
  </section>
}

view Heading(chat: Chat, entry: Entry) {
  live step = entry.row.step
  live slot: Slot? = if entry.row.key is :question(asked) { asked } else { none }

  <KindIcon kind={@step.kind}/>
  <span class="words" class.can-wrap={chat.guide.orders.items.size > 1}>
    <span class="name">
      <span class="title">{@step.title}</span>
      <SubjectTag guide={chat.guide} subject={entry.row.about()} beside={@slot}/>
    </span>
    if @slot is some(slot) and chat.guide.answers.get(slot) is some(answer) {
      <span class="answer">{answer}</span>
    } else if @step.only_if is some(condition)
        and answer_for(chat.guide.answers, entry.row.subject, condition.detail) is none {
      <span class="condition">"if “{condition.choice}”"</span>
    }
  </span>
  <span class="flags">
    if entry.row.threads.size > 1 {
      <span class="shared">"shared by {entry.row.threads.size}"</span>
    }
    match entry.stage {
      :to_do => if entry.is_ready { <span class="badge primary">"Ready"</span> }
      :awaiting => <span class="badge">"Asked"</span>
      :reopened => <span class="badge warning">"Reopened"</span>
      :obsolete => <span class="badge danger">"Take back"</span>
      :done => <Icon class="tick" name={icons.check} aria-label="Done"/>
    }
  </span>
}
