// The bar that says who needs the agent next. It's on every screen, and in the tab's title.
import router
import ../rules/queue { Place }
import ../state/clock
import ../state/work
import ./words

// The most pressing chat, other than the one that's on the screen.
pub live elsewhere: Place? = work.places.first_where(place => {
  place.need != :nothing and (place.chat != work.current?.id or not router.segments().is_empty())
})

fn name_of(place: Place) -> Text { work.desk.name_of(place.chat) else "" }

pub fn go_to(id: Int) {
  work.show(id)
  if not router.segments().is_empty() { router.push("/") }
}

pub view UpNext() {
  <section class="up-next" aria-label="Up next" data-need={work.next?.need.name}>
    if work.next is some(next) {
      <title>"{name_of(next)} · {words.reason(next, clock.now)}"</title>
      <span class="label">"Up next"</span>
      <p>
        <strong aria-live="polite">{name_of(next)}</strong>" "
        <span>{words.reason(next, clock.now)}</span>
      </p>
      if @elsewhere is some(other) {
        <button class.is-first={other == next} aria-keyshortcuts="n" on.click={go_to(other.chat)}>
          <span>
            if other == next { "Go to {name_of(other)}" } else { "Then {name_of(other)}" }
          </span>
          <kbd class="wide-only" aria-hidden="true">"N"</kbd>
        </button>
      }
    } else {
      <span class="label">"All clear"</span>
      <p><span>"Nobody is waiting on you."</span></p>
    }
  </section>
}
