// In a practice shift, this stands in for the store's own chat window.
import ../rules/practice { Scene }

pub view Transcript(name: Str, scene: Scene) {
  <section>
    <h2 class="eyebrow">"{name}'s window · practice"</h2>
    <div
      class="messages"
      role="log"
      aria-label="Practice chat"
      tabindex="0"
      follow={scene.messages.size}
    >
      for at, message in scene.messages key at {
        <p data-speaker={message.speaker.name}>{message.text}</p>
      }
    </div>
  </section>
}

// A narrow window has the transcript below the guide, so the customer's last words are repeated.
pub view LatestMessage(name: Str, scene: Scene) {
  if scene.messages.last_where(message => message.speaker != :coach) is some(last)
      and last.speaker == :customer {
    <div class="latest" aria-hidden="true"><strong>"{name}: "</strong>{last.text}</div>
  }
}
