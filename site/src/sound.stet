// The game's sounds, which are all made of short sliding tones.
import browser
import storage
import ./events

// Each snake that's fed plays the next note of a pentatonic scale.
const scale = [392.0, 440.0, 523.25, 587.33, 659.25, 783.99]

data Tone { from: F64, to: F64, seconds: F64, delay: F64 = 0.0, volume: F64 = 0.16 }

live muting = storage.slot("muted", false, on.outside_change: silence_if_muted())
pub live is_muted = @muting.value

// A browser allows sound only after a press, so this is made for the first tone.
var audio: AudioContext? = none

// Every tone reaches the speakers through this, even one that's still to come.
var output: GainNode? = none

pub fn toggle() {
  @muting.set(not @is_muted)
  silence_if_muted()
}

// The next tone gets a new output, so unmuting doesn't bring the old ones back.
fn silence_if_muted() {
  if @is_muted and @output.take() is some(node) { node.disconnect() }
}

pub fn play(event: events.Event) {
  claim if old @is_muted { start never called }

  if @is_muted { return }
  if @audio is none and window.supports("AudioContext") { @audio = AudioContext() }
  context = @audio else return
  node = @output else connected_output(context)
  @output = node
  for tone in tones_for(event) { start(context, node, tone) }
}

fn connected_output(context: AudioContext) -> GainNode {
  node = GainNode(context)
  node.connect(context.destination)
  node
}

fn tones_for(event: events.Event) -> List<Tone> {
  match event {
    :lunge => [Tone { from: 700.0, to: 110.0, seconds: 0.24 }]
    :miss => List.filled_by(6, i => squeak(i))
    :meal(fed) => [Tone { from: 190.0, to: 50.0, seconds: 0.14, volume: 0.4 }, chime(fed - 1, 0.03)]
    :win => List.filled_by(scale.size, note => chime(note, 0.35 + 0.09 * F64(note)))
    :finale => List.filled_by(10, moon => chime([0, 2, 3, 5][moon % 4], 1.1 + 0.12 * F64(moon)))
    :loss => [Tone { from: 220.0, to: 110.0, seconds: 1.4 }]
  }
}

fn squeak(number: Int) -> Tone {
  pitch = 3000.0 + F64(Random.below(1500))
  Tone { from: pitch, to: 0.7 * pitch, seconds: 0.06, delay: 0.05 * F64(number), volume: 0.04 }
}

fn chime(note: Int, delay: F64) -> Tone {
  Tone { from: scale[note], to: scale[note], seconds: 0.9, delay }
}

fn start(context: AudioContext, output: GainNode, tone: Tone) {
  begins = context.current_time + tone.delay
  ends = begins + tone.seconds
  wave = OscillatorNode(context, type: :triangle)
  wave.frequency.set_value_at_time(tone.from, begins)
  wave.frequency.exponential_ramp_to_value_at_time(tone.to, ends)
  loudness = GainNode(context, gain: 0.0)
  loudness.gain.set_value_at_time(tone.volume, begins)
  loudness.gain.exponential_ramp_to_value_at_time(0.001, ends)
  wave.connect(loudness)
  loudness.connect(output)
  wave.start(begins)
  wave.stop(ends)
}
