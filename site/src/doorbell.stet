// The bell that announces each new guest.
import browser
import icons { Icon }
import storage

const ding = 659.25
const dong = 523.25

live muted = storage.slot("one-more-guest-muted", false)

// A browser allows sound only after a click or a key press, so this is made for the first ring.
var audio: AudioContext? = none

pub action ring() {
  restart if running

  if not @muted.value { chime() }
  await sleep(2s)
}

fn chime() {
  if @audio is none and window.supports("AudioContext") { @audio = AudioContext() }
  context = @audio else return
  strike(context, ding, context.current_time)
  strike(context, dong, context.current_time + 0.4)
}

fn strike(context: AudioContext, frequency: F64, start: F64) {
  tone = OscillatorNode(context, frequency: frequency, type: :triangle)
  volume = GainNode(context)
  volume.gain.set_value_at_time(0.2, start)
  volume.gain.exponential_ramp_to_value_at_time(0.001, start + 1.4)
  tone.connect(volume)
  volume.connect(context.destination)
  tone.start(start)
  tone.stop(start + 1.4)
}

pub view DingDong() {
  if ring.running {
    <p class="ding-dong"><Icon name={icons.bell_ring}/>"Ding dong!"</p>
  }
}

pub view MuteButton() {
  live label = if @muted.value { "Turn the doorbell on" } else { "Silence the doorbell" }

  <button
    class="ghost icon"
    aria-label={@label}
    data-tip={@label}
    on.click={@muted.set(not @muted.value)}
  >
    <Icon name={if @muted.value { icons.bell_off } else { icons.bell }}/>
  </button>
}
