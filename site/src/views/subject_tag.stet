// Says which order or item something is for, if the chat has several. `beside` is the slot of
// the answer that's shown with it.
import icons { Icon }
import ../rules/guide { Guide }
import ../rules/labels { has_twin, label }
import ../rules/subject { Slot, Subject }

pub view SubjectTag(guide: Guide, subject: Subject, beside: Slot?) {
  if label(guide, subject, beside: beside) is some(which) {
    <span class="subject"><Icon name={icons.package}/><span>{which}</span></span>
  }
  if has_twin(guide, subject) {
    <span class="badge warning twin" data-tip="Another order in this chat has this number">
      "Same number"
    </span>
  }
}
