import icons { Icon }
import ../rules/procedure { Kind }

pub view KindIcon(kind: Kind) {
  <span class="kind" role="img" aria-label={kind.label} data-tip={kind.label}>
    match kind {
      :ask => <Icon name={icons.message_circle_question_mark}/>
      :look_up => <Icon name={icons.search}/>
      :task => <Icon name={icons.wrench}/>
      :say => <Icon name={icons.message_circle}/>
      :promise => <Icon name={icons.timer}/>
    }
  </span>
}
