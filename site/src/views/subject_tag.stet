// Says which order or item something is for, if the chat has several.
import icons { Icon }
import ../rules/guide { Guide }
import ../rules/labels { label }
import ../rules/subject { Subject }

pub view SubjectTag(guide: Guide, subject: Subject) {
  if label(guide, subject) is some(which) {
    <span class="subject"><Icon name={icons.package}/><span>{which}</span></span>
  }
}
