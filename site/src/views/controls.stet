// The three sliders, and the buttons that run the day.
import icons { Icon }
import ../island/cast { smallest_crowd, villagers }
import ../session
import ../words/hints { crowd_hint, sharpness_hint, wishing_hint }
import ./sound { SoundButton }

const speeds = [1, 3, 10]

pub view Controls() {
  live mind = session.island.mind
  live invited = session.island.invited

  <div class="controls">
    <Slider
      label="Crowd"
      amount={@invited}
      least={smallest_crowd}
      most={villagers}
      unit=" players"
      hint={crowd_hint(@invited, session.island.crowd)}
      on.slide={session.invite(value)}
    />
    <Slider
      label="Sharpness of memory"
      amount={@mind.sharpness}
      hint={sharpness_hint(@mind.sharpness)}
      on.slide={session.set_sharpness(value)}
    />
    <Slider
      label="Wishful thinking"
      amount={@mind.wishing}
      hint={wishing_hint(@mind.wishing)}
      on.slide={session.set_wishing(value)}
    />
    <Transport/>
  </div>
}

view Slider(
  label: Str,
  amount: Int,
  hint: Str,
  on.slide: Int,
  least: Int = 0,
  most: Int = 100,
  unit: Str = "%",
) {
  <label class="slider">
    <span class="reading"><b>{label}</b><span>"{amount}{unit}"</span></span>
    <input
      type="range"
      aria-label={label}
      min={least}
      max={most}
      value={amount}
      on.input={on.slide(value)}
    />
    <small>{hint}</small>
  </label>
}

view Transport() {
  <div class="transport">
    <button
      class="primary"
      disabled={session.island.phase != :playing}
      on.click={session.sound_siren()}
    >
      <Icon name={icons.siren}/>"Sound the siren"
    </button>
    <div class="playback">
      <button
        class="icon"
        aria-label={if session.is_paused { "Play" } else { "Pause" }}
        on.click={session.toggle_pause()}
      >
        <Icon name={if session.is_paused { icons.play } else { icons.pause }}/>
      </button>
      <SoundButton/>
      <div class="segmented" role="group" aria-label="Speed">
        for times in speeds {
          <button aria-pressed={session.speed == times} on.click={session.set_speed(times)}>
            "{times}×"
          </button>
        }
      </div>
    </div>
  </div>
}
