// A chat's woven guide.
import ../rules/chat { Chat }
import ../rules/plan { Entry, plan }
import ../rules/weave
import ./kind_icon { KindIcon }
import ./threads { Threads }

pub view Steps(chat: Chat) {
  live entries = plan(chat.guide)
  live rows = @entries.map(entry => entry.row)
  live saved = weave.repeats_saved(@rows)

  <section>
    <p class="progress">
      "{@entries.count(entry => entry.stage == :done)} of {@entries.size.with_noun("step", "steps")} done"
      if @saved > 0 {
        " · {@saved.with_noun("repeat question", "repeat questions")} saved"
      }
    </p>
    <ol class="steps" aria-label="Steps" tabindex="-1">
      for at, entry in @entries key entry.row.key {
        <li class="step" data-stage={entry.stage.name} class.is-ready={entry.is_ready}>
          <Threads
            procedures={chat.guide.procedures}
            rows={@rows}
            at={at}
            is_done={entry.stage == :done}
          />
          <div class="body">
            <button class="plain heading" aria-label="Step: {entry.row.step.title}">
              <Heading chat={chat} entry={entry}/>
            </button>
          </div>
        </li>
      }
    </ol>
  </section>
}

view Heading(chat: Chat, entry: Entry) {
  live step = entry.row.step

  <KindIcon kind={@step.kind}/>
  <span class="title">{@step.title}</span>
  if @step.kind.is_question and chat.guide.answers.get(@step.detail()) is some(answer) {
    <span class="answer">{answer}</span>
  } else if @step.only_if is some(condition) and not chat.guide.answers.has(condition.detail) {
    <span class="condition">"if “{condition.choice}”"</span>
  }
  <span class="flags">
    if entry.row.threads.size > 1 {
      <span class="shared">"shared by {entry.row.threads.size}"</span>
    }
  </span>
}
