// Drawn chats whose procedure keeps being reworded. A correction has to reopen a step exactly when
// a text that was copied for it had that answer.
import ./chat { Chat, Event }
import ./events { answering, assigning, dropping, question_key, step_key }
import ./prepared
import ./procedure { Procedure, Step }
import ./weave { Key }
import ./wording { Detail }

const details: List<Detail> = ["name", "order number", "email"]

// The bits of `pick` say which blanks its Address question and its last reply have.
fn worded(pick: Int) -> Procedure {
  text = [0, 1, 2].filter(at => (pick >> at) & 1 == 1).map(at => "[{details[at]}]").join(" ")
  steps = prepared.new_address.steps
  Procedure {
    ..prepared.new_address,
    steps: steps[..2] + [Step { ..steps[2], wording: text }, Step { ..steps[4], wording: text }],
  }
}

const address = question_key("address")
const confirm = step_key(prepared.new_address.id, 5)

type Act = reword | send | let_stand | answer | correct | take_back

data Model { chat: Chat, copied: Map<Key, Set<Detail>> = Map(), typed: Int = 0 }

fn Model.enter(edit self, detail: Detail) {
  @typed += 1
  @chat.apply(answering(detail, "<{@typed}>"), 0)
}

// Presses whichever button would copy the step.
fn Model.send(edit self, key: Key) {
  entry = @chat.entry(key) else panic("both steps are always listed")
  if not entry.is_ready or (key == address and entry.stage == :done) { return }
  for detail in wording.blanks(entry.row.step.wording) {
    @copied.get_or_insert(key, Set()).add(detail)
  }

  @chat.apply(if entry.is_actionable() { :carry_out(key) } else { :copy_again(key) }, 0)
}

fn Model.play(edit self, act: Act, pick: Int) {
  match act {
    :reword => for event in [dropping(worded(0)), assigning(worded(pick))] { @chat.apply(event, 0) }
    :send => for key in [address, confirm] { @send(key) }
    :let_stand => @chat.apply(:let_stand([address, confirm][pick % 2]), 0)
    :answer => @enter("address")
    :correct => @enter(details[pick % 3])
    :take_back => {
      @chat.apply(:take_back(confirm), 0)
      @copied.swap_remove(confirm)
    }
  }
}

fn Model.check(self, key: Key) {
  if @chat.entry(key)?.stage is not (some(:done) | some(:awaiting)) { return }
  for detail in details {
    corrected = @chat.after(answering(detail, "another"), 0)
    expect (corrected.entry(key)?.stage == :reopened) == (@copied.get(key)?.has(detail) else false)
  }
}

test "a correction reopens a step exactly when a wording that was copied for it has the answer" (
  first: u8,
  acts: [(Act, u8); 10],
) {
  set_time_limit(240s)
  var model = Model { chat: Chat(1, "Maya", 0).after(assigning(worded(first)), 0) }
  for detail in details { model.enter(detail) }
  model.send(address)
  for (act, pick) in acts {
    model.play(act, pick)
    for key in [address, confirm] { model.check(key) }
  }
}
