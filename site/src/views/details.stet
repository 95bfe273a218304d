// What's known about one customer, with a way to correct each answer.
import icons { Icon }
import ../rules/chat { Chat }
import ../rules/labels { labeled }
import ../rules/procedure { Question }
import ../state/cursor
import ../state/typing
import ./answer_form { AnswerForm }
import ./subject_tag { SubjectTag }

pub view Details(chat: Chat) {
  <section aria-label="Details">
    <h2 class="eyebrow">"What you know"</h2>
    <dl tabindex="-1">
      for slot, answer in chat.guide.answers key slot {
        question = chat.question(slot) else continue
        <Known chat={chat} question={question} answer={answer}/>
      }
    </dl>
  </section>
}

view Known(chat: Chat, question: Question, answer: Str) {
  var is_correcting = false
  live slot = question.slot()
  live name = labeled(@slot.detail, chat.guide, @slot.subject)
  live uses = chat.guide.times_used(@slot)

  fn finish() {
    typing.discard(chat.id, @slot)
    @is_correcting = false
    cursor.release()
  }

  <div class="known">
    <dt>
      {question.step.title}
      if chat.guide.is_guarded(@slot) {
        <span class="lock" data-tip="Kept out of every other chat"><Icon name={icons.lock}/></span>
      }
      <SubjectTag guide={chat.guide} subject={@slot.subject} beside={@slot}/>
      if @uses > 0 { <small>"used in {@uses.with_noun("step", "steps")}"</small> }
    </dt>
    if @is_correcting {
      <dd class="correcting" on.keydown.escape={finish()}>
        <AnswerForm
          chat={chat}
          question={question}
          label="Corrected {@name}"
          takes_focus
          on.save={finish()}
        />
        <button class="link" on.click={finish()}>"Cancel"</button>
      </dd>
    } else {
      <dd>
        <span>{answer}</span>
        <button
          class="ghost icon small"
          aria-label="Correct {@name}"
          data-tip="Correct"
          on.click={@is_correcting = true}
        >
          <Icon name={icons.pencil}/>
        </button>
      </dd>
    }
  </div>
}
