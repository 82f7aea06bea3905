// The siren, a note for each player who goes back, and the whistle. It's silent until it's asked
// for.
import browser
import icons { Icon }
import ../session

// A pentatonic scale, in hertz. The further out a player is, the higher their note.
const scale = [261.6, 293.7, 329.6, 392.0, 440.0, 523.3, 587.3, 659.3, 784.0, 880.0]

var audio: AudioContext? = none
live phase = session.island.phase
live placed = session.island.placed

fn pitch_of(gap: F64) -> F64 { scale[(gap.sqrt() * 3.0).to_int_clamped(0, scale.size - 1)] }

action toggle_sound() {
  overlap if running

  if @audio.take() is some(context) {
    await context.close()
  } else if window.supports("AudioContext") {
    @audio = AudioContext()
  }
}

// Plays one tone, which slides through `pitches` as it dies away.
fn play(pitches: [F64], seconds: F64, loudness: F64) {
  context = @audio else return
  now = context.current_time
  tone = OscillatorNode(context, frequency: pitches[0], type: :triangle)
  for step, pitch in pitches {
    tone.frequency.linear_ramp_to_value_at_time(
      pitch,
      now + seconds * F64(step) / F64(pitches.size),
    )
  }

  volume = GainNode(context)
  volume.gain.set_value_at_time(0.0, now)
  volume.gain.linear_ramp_to_value_at_time(loudness, now + 0.01)
  volume.gain.linear_ramp_to_value_at_time(0.0, now + seconds)
  tone.connect(volume)
  volume.connect(context.destination)
  tone.start(now)
  tone.stop(now + seconds)
}

task announce_phase {
  restart on @phase

  if @phase == :remembering {
    play([280.0, 720.0, 520.0, 740.0, 420.0], 4.0 / F64(session.speed), 0.12)
  }

  if @phase == :playing { play([2100.0, 2350.0, 2150.0, 2350.0, 2150.0], 0.4, 0.04) }
}

task announce_player {
  restart on @placed

  if @placed > 0 and session.island.flight is some(flight) {
    play([pitch_of(flight.rebuild.gap(@placed - 1))], 0.5, 0.1)
  }
}

pub view SoundButton() {
  <button
    class="icon"
    aria-label="Sound"
    aria-pressed={@audio is not none}
    on.click={toggle_sound()}
  >
    <Icon name={if @audio is none { icons.volume_x } else { icons.volume_2 }}/>
  </button>
}

expect [0.0, 1.0, 50.0].map(gap => pitch_of(gap)) == [261.6, 392.0, 880.0]
