// A sound for a promise that's about to fall due, since the agent is often in another window.
import browser
import icons { Icon }
import storage
import ../rules/queue
import ../state/clock
import ../state/work

live is_on = storage.slot("chime", false)

// When a tab last sounded the bell, so that another doesn't chime for the same promise.
live last_chime = storage.slot("last chime", 0)

// A browser slows the timers of a hidden tab, so this may be many seconds ago.
var last_check = clock.now

task announce {
  restart on clock.now

  (now, chimed) = (clock.now, @last_chime.value)
  from = if @last_check < chimed <= now { chimed } else { @last_check }
  if @is_on.value and queue.any_promise_nears(work.desk.chats, from, now) { ring() }
  @last_check = now
}

fn ring() {
  if Bell.ring() is :sounded { @last_chime.set(clock.now) }
}

// The sound is behind a port so that a test can hear it.
pub port Bell {
  ring() -> sounded | silent
}

pub data BrowserBell {}

pub BrowserBell is Bell {
  fn ring(self) -> Bell.ring {
    if play_chime() { :sounded } else { :silent }
  }
}

// A browser allows sound only after a click or a key press, so this is made for the first note.
var audio: AudioContext? = none

// Returns false if the browser may have kept it silent.
fn play_chime() -> Bool {
  if @audio is none and window.supports("AudioContext") { @audio = AudioContext() }
  context = @audio else return false
  play(context, 659.25, context.current_time)
  play(context, 880.0, context.current_time + 0.16)
  navigator.supports("userActivation") and navigator.user_activation.has_been_active
}

fn play(context: AudioContext, frequency: F64, start: F64) {
  tone = OscillatorNode(context, frequency: frequency, type: :sine)
  volume = GainNode(context)
  volume.gain.set_value_at_time(0.2, start)
  volume.gain.exponential_ramp_to_value_at_time(0.001, start + 0.8)
  tone.connect(volume)
  volume.connect(context.destination)
  tone.start(start)
  tone.stop(start + 0.8)
}

pub view ChimeSwitch() {
  <button
    class="ghost icon"
    aria-label="Chime before a promise is due"
    data-tip="Chime before a promise is due"
    aria-pressed={@is_on.value}
    on.click={
      @is_on.set(not @is_on.value)
      if @is_on.value { ring() }
    }
  >
    <Icon name={if @is_on.value { icons.bell_ring } else { icons.bell_off }}/>
  </button>
}
