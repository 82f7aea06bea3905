// The three sliders, and the buttons that run the day.
import icons { Icon }
import ../island/cast { smallest_crowd, villagers }
import ../session
import ./sound { SoundButton }

const speeds = [1, 3, 10]

table sharpness_hint(percent: Int) -> Str {
  100     => "Perfect, to the centimetre"
  85..=99 => "Sharp as coral"
  55..=84 => "Give or take a stride"
  25..=54 => "Somewhere around here"
  else    => "Was there a match?"
}

table wishing_hint(percent: Int) -> Str {
  0       => "Honest to a fault"
  1..=39  => "A hopeful shuffle"
  40..=74 => "Surely I was further up"
  else    => "I was through on goal"
}

pub view Controls() {
  live mind = session.island.mind
  live invited = session.island.invited
  live sides = if @invited == session.island.crowd {
    "{(@invited + 1) / 2} against {@invited / 2}"
  } else {
    "Once play resumes"
  }

  <div class="controls">
    <Slider
      label="Crowd"
      amount={@invited}
      least={smallest_crowd}
      most={villagers}
      unit=" players"
      hint={@sides}
      on.slide={session.invite(value)}
    />
    <Slider
      label="Sharpness of memory"
      amount={@mind.sharpness}
      hint={sharpness_hint(@mind.sharpness)}
      on.slide={session.set_sharpness(value)}
    />
    <Slider
      label="Wishful thinking"
      amount={@mind.wishing}
      hint={wishing_hint(@mind.wishing)}
      on.slide={session.set_wishing(value)}
    />
    <Transport/>
  </div>
}

view Slider(
  label: Str,
  amount: Int,
  hint: Str,
  on.slide: Int,
  least: Int = 0,
  most: Int = 100,
  unit: Str = "%",
) {
  <label class="slider">
    <span class="reading"><b>{label}</b><span>"{amount}{unit}"</span></span>
    <input
      type="range"
      aria-label={label}
      min={least}
      max={most}
      value={amount}
      on.input={on.slide(value)}
    />
    <small>{hint}</small>
  </label>
}

view Transport() {
  <div class="transport">
    <button
      class="primary"
      disabled={session.island.phase != :playing}
      on.click={session.sound_siren()}
    >
      <Icon name={icons.siren}/>"Sound the siren"
    </button>
    <div class="playback">
      <button
        class="icon"
        aria-label={if session.is_paused { "Play" } else { "Pause" }}
        on.click={session.toggle_pause()}
      >
        <Icon name={if session.is_paused { icons.play } else { icons.pause }}/>
      </button>
      <SoundButton/>
      <div class="segmented" role="group" aria-label="Speed">
        for times in speeds {
          <button aria-pressed={session.speed == times} on.click={session.set_speed(times)}>
            "{times}×"
          </button>
        }
      </div>
    </div>
  </div>
}
