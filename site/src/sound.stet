// The rush of the air, which is made from filtered noise. It rises to a whistle as a wing nears its
// limit, and drops to a rumble when the air tears away.
import browser
import random
import ./playback { Playback }

data Voice { context: AudioContext, filter: BiquadFilterNode, volume: GainNode }

// `focus` is how narrow the filter is, from a roar at 1 to a whistle at 10.
data Rush { frequency: F64, focus: F64, loudness: F64 }

pub var is_on = false

// A browser allows sound only after a click, so this is made when the sound is first turned on.
var voice: Voice? = none

pub fn toggle() {
  @is_on = not @is_on
  if @voice is none and window.supports("AudioContext") { @voice = new_voice() }
}

fn new_voice() -> Voice {
  context = AudioContext()
  var rng = random.new(1)
  samples = List.filled_by(88200, _ => F32(2.0 * rng.float() - 1.0))
  buffer = context.create_buffer(1, samples.size, 44100)
  buffer.copy_to_channel(Float32Array(samples), 0)
  noise = AudioBufferSourceNode(context, buffer: buffer, loop_value: true)
  filter = BiquadFilterNode(context, type: :bandpass)
  volume = GainNode(context, gain: 0)
  noise.connect(filter)
  filter.connect(volume)
  volume.connect(context.destination)
  noise.start()
  Voice { context, filter, volume }
}

// Each call also schedules a fade, so the sound dies away by itself when the calls stop.
pub fn follow(shown: Playback) {
  if not @is_on { return }
  Voice { context, filter, volume } = @voice else return
  (rush, now) = (rush_of(shown), context.current_time)
  filter.frequency.set_target_at_time(rush.frequency, now, 0.08)
  filter.q.set_target_at_time(rush.focus, now, 0.08)
  volume.gain.cancel_scheduled_values(now)
  volume.gain.set_target_at_time(rush.loudness, now, 0.05)
  volume.gain.set_target_at_time(0, now + 0.25, 0.1)
}

fn rush_of(shown: Playback) -> Rush {
  now = shown.jump.now
  speed = now.velocity.length()
  if shown.has_landed() {
    return Rush { frequency: 700.0, focus: 0.6, loudness: 0.3 * (-shown.since_landing).exp() }
  }

  if now.is_on_inrun() {
    return Rush { frequency: 100.0 + 16.0 * speed, focus: 1.0, loudness: speed / 100.0 }
  }

  if now.is_torn() {
    return Rush { frequency: 170.0, focus: 1.0, loudness: 0.8 + 0.5 * (now.seconds * 150.0).sin() }
  }

  nearness = (1.0 - min(now.body.margin(), now.skis.margin()) / 18.0).clamp(0.0, 1.0)
  Rush {
    frequency: 450.0 + 850.0 * nearness * nearness,
    focus: 1.5 + 8.0 * nearness,
    loudness: 0.3,
  }
}
