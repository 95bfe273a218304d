// A sound for a promise that's about to fall due, since the agent is often in another window.
import browser
import icons { Icon }
import storage
import ../state/work

live is_on = storage.slot("chime", false)
live pressing = work.places.filter(place => place.need == :promise_due)

var announced: List<(Int, Int)> = []

task announce {
  restart on @pressing

  now_pressing = @pressing.map(place => (place.chat, Int(place.time)))
  if @is_on.value and now_pressing.any(it => not @announced.has(it)) { ring() }
  @announced = now_pressing
}

fn ring() { Bell.ring() }

// The sound is behind a port so that a test can hear it.
pub port Bell {
  ring()
}

pub data BrowserBell {}

pub BrowserBell is Bell {
  fn ring(self) { play_chime() }
}

// A browser allows sound only after a click or a key press, so this is made for the first note.
var audio: AudioContext? = none

fn play_chime() {
  if @audio is none and window.supports("AudioContext") { @audio = AudioContext() }
  context = @audio else return
  play(context, 659.25, context.current_time)
  play(context, 880.0, context.current_time + 0.16)
}

fn play(context: AudioContext, frequency: F64, start: F64) {
  tone = OscillatorNode(context, frequency: frequency, type: :sine)
  volume = GainNode(context)
  volume.gain.set_value_at_time(0.2, start)
  volume.gain.exponential_ramp_to_value_at_time(0.001, start + 0.8)
  tone.connect(volume)
  volume.connect(context.destination)
  tone.start(start)
  tone.stop(start + 0.8)
}

pub view ChimeSwitch() {
  <button
    class="ghost icon"
    aria-label="Chime before a promise is due"
    data-tip="Chime before a promise is due"
    aria-pressed={@is_on.value}
    on.click={
      @is_on.set(not @is_on.value)
      if @is_on.value { ring() }
    }
  >
    <Icon name={if @is_on.value { icons.bell_ring } else { icons.bell_off }}/>
  </button>
}
