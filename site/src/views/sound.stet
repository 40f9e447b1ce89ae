// A few sounds, which are made on the spot and follow the stages of the round.
import browser
import icons { Icon }
import ../game
import ../rules/round { Stage }
import ../settings

// A tone slides from one pitch to another. Its times are in seconds.
data Tone { from: F64, to: F64, delay: F64 = 0.0, length: F64, is_rough: Bool = false }

const cluck: List<Tone> = [
  Tone { from: 620.0, to: 380.0, length: 0.07, is_rough: true },
  Tone { from: 620.0, to: 380.0, delay: 0.13, length: 0.07, is_rough: true },
  Tone { from: 560.0, to: 940.0, delay: 0.28, length: 0.2, is_rough: true },
]

const tick: List<Tone> = [Tone { from: 900.0, to: 700.0, length: 0.04 }]
const grind = Tone { from: 62.0, to: 74.0, length: 0.6, is_rough: true }
const thud = Tone { from: 150.0, to: 50.0, delay: 0.5, length: 0.35 }

fn chime(pitch: F64, delay: F64) -> Tone { Tone { from: pitch, to: pitch, delay, length: 0.5 } }

fn tones_for(stage: Stage) -> List<Tone> {
  match stage {
    :falling(_) => cluck
    :looking(_) | :marking(none) => []
    :marking(some(_)) => tick
    :drilling(mark, level) if game.town.floors[level].is_open(mark) => [
      grind,
      chime(392.0 + 56.0 * F64(level), 0.5),
    ]
    :drilling(_, _) => [grind, thud]
    :finished(mark) if game.town.true_patch.has(mark) => [
      chime(523.0, 0.0), chime(659.0, 0.12), chime(784.0, 0.24), chime(1047.0, 0.36),
    ]
    :finished(_) => [chime(311.0, 0.0), chime(233.0, 0.2)]
  }
}

// A browser allows sound only after a click or a key press, so this is made for the first tone.
var audio: AudioContext? = none

task follow_round {
  restart on game.stage

  if settings.has_sound and game.stage is some(stage) {
    for tone in tones_for(stage) { play(tone) }
  }
}

fn play(tone: Tone) {
  if @audio is none and window.supports("AudioContext") { @audio = AudioContext() }
  context = @audio else return
  start = context.current_time + tone.delay
  end = start + tone.length

  voice = OscillatorNode(context, type: if tone.is_rough { :sawtooth } else { :triangle })
  voice.frequency.set_value_at_time(tone.from, start)
  voice.frequency.exponential_ramp_to_value_at_time(tone.to, end)

  volume = GainNode(context)
  volume.gain.set_value_at_time(if tone.is_rough { 0.06 } else { 0.16 }, start)
  volume.gain.exponential_ramp_to_value_at_time(0.002, end)

  voice.connect(volume)
  volume.connect(context.destination)
  voice.start(start)
  voice.stop(end)
}

pub view Switch() {
  <button class="ghost" on.click={settings.set_sound(not settings.has_sound)}>
    <Icon name={if settings.has_sound { icons.volume_2 } else { icons.volume_x }}/>
    if settings.has_sound { "Sound on" } else { "Sound off" }
  </button>
}
