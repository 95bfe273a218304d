// Says which order or item something is for, if the chat has several.
import icons { Icon }
import ../rules/guide { Guide }
import ../rules/labels { has_twin, label }
import ../rules/subject { Subject }

pub view SubjectTag(guide: Guide, subject: Subject) {
  if label(guide, subject) is some(which) {
    <span class="subject"><Icon name={icons.package}/><span>{which}</span></span>
  }
  if has_twin(guide, subject) {
    <span class="badge warning twin" data-tip="Another order in this chat has this number">
      "Same number"
    </span>
  }
}
