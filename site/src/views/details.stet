// What's known about one customer, with a way to correct each answer.
import icons { Icon }
import ../rules/chat { Chat }
import ../rules/procedure { Step }
import ../state/cursor
import ../state/typing
import ./answer_form { AnswerForm }

pub view Details(chat: Chat) {
  <section aria-label="Details">
    <h2 class="eyebrow">"What you know"</h2>
    <dl tabindex="-1">
      for detail, answer in chat.guide.answers key detail {
        question = chat.question(detail) else continue
        <Known chat={chat} question={question} answer={answer}/>
      }
    </dl>
  </section>
}

view Known(chat: Chat, question: Step, answer: Str) {
  var is_correcting = false
  live uses = chat.guide.times_used(question.detail())

  fn finish() {
    typing.discard(chat.id, question.detail())
    @is_correcting = false
    cursor.release()
  }

  <div class="known">
    <dt>
      {question.title}
      if chat.guide.is_guarded(question.detail()) {
        <span class="lock" data-tip="Kept out of every other chat"><Icon name={icons.lock}/></span>
      }
      if @uses > 0 { <small>"used in {@uses.with_noun("step", "steps")}"</small> }
    </dt>
    if @is_correcting {
      <dd class="correcting" on.keydown.escape={finish()}>
        <AnswerForm
          chat={chat}
          question={question}
          label="Corrected {question.detail()}"
          takes_focus
          on.save={finish()}
        />
        <button class="link" on.click={finish()}>"Cancel"</button>
      </dd>
    } else {
      <dd>
        <span>{answer}</span>
        <button
          class="ghost icon small"
          aria-label="Correct {question.detail()}"
          data-tip="Correct"
          on.click={@is_correcting = true}
        >
          <Icon name={icons.pencil}/>
        </button>
      </dd>
    }
  </div>
}
