// The dialog that shows an open flight, over the whole print.
import browser
import icons { Icon }
import vectors { vec2 }
import extra/zoomable { Zoom, Zoomable }
import widgets/dialog
import ../graphics
import ../island/impression { Impression }
import ../memory/spot { Point }
import ../paint/camera { Camera }
import ../paint/canvas { Canvas, size_of }
import ../paint/ink
import ../paint/surface { Surface }
import ../picking
import ../views/chain { Chain, PlayerPicker, StepsKey }
import ../views/picture
import ../words/commentary { replay_caption }
import ../words/statistics { Statistic }
import ../words/titles
import ./flight_picture
import ./open_flight { OpenFlight }
import ./state as lookback

// However far the paper is zoomed, its canvas has no more pixels across than this.
const most_pixels = 3360.0

// A click this many pixels from a disc still chooses it.
const reach = 22.0

// In pixels to the metre. A paper that's too small to read closes in on the chosen chain.
const smallest_readable = 8.0
const closest = 13.0

// The pixels that a chain leaves free for its names, and at the bottom for the zoom's buttons.
const top_left_margin = vec2(40.0, 30.0)
const bottom_right_margin = vec2(40.0, 54.0)

pub view FlightDialog(opened: OpenFlight) {
  // Nothing that's done here changes the print.
  claim never uses Storage

  live title = titles.of_flight(opened.impression.number)

  <dialog.Dialog class="open-flight" aria-label={@title} on.close={lookback.close()}>
    <div class="layout">
      <header>
        <button autofocus on.click={lookback.close()}>
          <Icon name={icons.arrow_left}/>"Whole print"
        </button>
        <h2 aria-live="polite">{@title}</h2>
        <Neighbour id={lookback.earlier} label="Earlier"/>
        <Neighbour id={lookback.later} label="Later"/>
        <button class="primary" aria-label="Save picture" on.click={picture.save()}>
          <Icon name={icons.download}/><span class="wide-only">"Save picture"</span>
        </button>
      </header>
      <Statistics flight={opened.impression}/>
      <Paper opened={opened}/>
      <Replay opened={opened}/>
      <Words opened={opened}/>
    </div>
  </dialog.Dialog>
}

view Neighbour(id: Text?, label: Str) {
  <button disabled={id is none} on.click={lookback.open(id else return)}>{label}</button>
}

view Statistics(flight: Impression) {
  <dl class="figures">
    for statistic in Statistic.all {
      <div><dt>{statistic.label}</dt><dd>{statistic.text(flight)}</dd></div>
    }
  </dl>
}

view Replay(opened: OpenFlight) {
  flight = opened.flight else return

  <div class="replay">
    <button on.click={lookback.replay()}><Icon name={icons.rotate_ccw}/>"Replay"</button>
    <button
      class="icon"
      aria-label={if opened.is_replaying { "Pause the replay" } else { "Resume the replay" }}
      disabled={opened.is_rebuilt()}
      on.click={lookback.pause_or_resume()}
    >
      <Icon name={if opened.is_replaying { icons.pause } else { icons.play }}/>
    </button>
    // A browser holds a slider's value within its old range, so each flight gets a new slider.
    <input
      key={opened.id}
      type="range"
      aria-label="Players back"
      min={0}
      max={opened.players()}
      value={opened.placed}
      on.input={lookback.slide_to(value)}
    />
    <p class="step">{replay_caption(flight, opened.placed, opened.progress)}</p>
  </div>
}

view Words(opened: OpenFlight) {
  task start_each_chain_at_its_top {
    restart on opened.id, opened.chosen

    Window.scroll("testimony", 0, 0)
  }

  <section class="words">
    if opened.flight is some(flight) {
      <div class="picker">
        <h3>"Says who?"</h3>
        <PlayerPicker
          aria-label="Player in this flight"
          players={flight.order.size}
          chosen={opened.chosen}
          on.choose={lookback.choose(value)}
        />
      </div>
      <div id="testimony" tabindex="-1">
        if opened.chosen is some(id) {
          <Chain
            flight={opened.flight}
            placed={opened.placed}
            id={id}
            on.choose={lookback.choose(value)}
          />
        } else {
          <p>"Each ring is where a player stood, and their disc is where they went back."</p>
          <p>
            "Choose a disc or a name to trace the memories that placed them, and see whose mistake mattered most."
          </p>
          <StepsKey/>
        }
      </div>
    } else {
      <p class="not-kept">"This flight's memories weren't kept, so it has no replay or chains."</p>
    }
  </section>
}

fn zoom_to_fit(bounds: (Point, Point), whole: Camera) -> Zoom {
  (room, span) = (whole.size - top_left_margin - bottom_right_margin, bounds.1 - bounds.0)
  scale = min(min(room.x / span.x, room.y / span.y), closest)
  lift = (bottom_right_margin - top_left_margin) / (2.0 * scale)
  middle = whole.pixel_at(bounds.0.mix(bounds.1, 0.5) + lift)
  Zoom.new(scale: scale / whole.scale, x: middle.x / whole.size.x, y: middle.y / whole.size.y)
}

view Paper(opened: OpenFlight) {
  var size: Point = vec2(0.0, 0.0)
  var zoom = Zoom.new()
  var is_over_player = false

  // It's painted afresh for each zoom, so that the lines stay fine and the names stay one size.
  live camera = ink.camera_to_fit(@size * @zoom.scale)

  live chain_bounds = flight_picture.chain_bounds(opened)

  task close_in_on_the_chain {
    restart on @size, @chain_bounds

    whole = ink.camera_to_fit(@size)
    if 0.0 < whole.scale < smallest_readable {
      @zoom = @chain_bounds.map(bounds => zoom_to_fit(bounds, whole)) else Zoom.new()
    }
  }

  fn keep_measured(canvas: HTMLCanvasElement) {
    ResizeObserver(_ => @size = size_of(canvas)).observe(canvas)
  }

  fn player_under(event: PointerEvent) -> Size? {
    pixel = vec2(event.x / event.width, event.y / event.height) * @camera.size
    picking.player_on_paper(opened, @camera.point_at(pixel), reach / @camera.scale)
  }

  // A double click on the print's ink ends here, and mustn't undo the choice that it began with.
  fn choose_disc(click: PointerEvent) {
    if click.click_count <= 1 and player_under(click) is some(id) { lookback.choose(id) }
  }

  task paint {
    restart on @camera, opened, graphics.resets

    await next_draw()
    canvas = document.element("canvas#flight")
    density = min(window.device_pixel_ratio, most_pixels / max(@camera.size.x, @camera.size.y))
    blank = Canvas.wiped(canvas, @camera, density) else return
    with Surface = blank { flight_picture.draw(flight_picture.pen_for(@camera), opened) }
  }

  <div class="paper">
    <Zoomable label="Where everyone stood, and where they went back" zoom={edit @zoom}>
      // Without a pointer, a player is chosen from the list.
      <canvas
        id="flight"
        role="presentation"
        class.over-player={@is_over_player}
        on.pointermove={@is_over_player = player_under(event) is not none}
        on.click={choose_disc(event)}
        on.mount={keep_measured(element)}
      ></canvas>
    </Zoomable>
  </div>
}
