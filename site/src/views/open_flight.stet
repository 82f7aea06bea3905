// A flight that has been opened, in a dialog over the whole print.
import browser
import icons { Icon }
import vectors { vec2 }
import extra/zoomable { Zoom, Zoomable }
import widgets/dialog
import ../commentary { length }
import ../island/impression { Impression }
import ../lookback
import ../memory/spot { Point }
import ../paint/canvas { Canvas, size_of }
import ../paint/ink
import ../paint/past_flight
import ../paint/surface { Surface }
import ../viewing { Viewing }
import ./flight_log { gain_text }

// However far the paper is zoomed, its canvas has no more pixels across than this.
const most_pixels = 3360.0

pub view OpenFlight(viewing: Viewing) {
  live title = "Flight {viewing.impression.number}"

  <dialog.Dialog class="open-flight" aria-label={@title} on.close={lookback.close()}>
    <div class="layout">
      <header>
        <button autofocus on.click={lookback.close()}>
          <Icon name={icons.arrow_left}/>"Whole print"
        </button>
        <h2 aria-live="polite">{@title}</h2>
        <Neighbour id={lookback.earlier} label="Earlier"/>
        <Neighbour id={lookback.later} label="Later"/>
      </header>
      <Figures flight={viewing.impression}/>
      <Paper viewing={viewing}/>
      <div class="words">
        if viewing.flight is none {
          <p class="not-kept">
            "This flight's memories weren't kept, so it has no replay or chains."
          </p>
        }
      </div>
    </div>
  </dialog.Dialog>
}

view Neighbour(id: Text?, label: Str) {
  <button disabled={id is none} on.click={lookback.open(id else return)}>{label}</button>
}

view Figures(flight: Impression) {
  <dl class="figures">
    <div><dt>"Players"</dt><dd>{flight.gaps.size}</dd></div>
    <div><dt>"Memory"</dt><dd>"{flight.mind.sharpness}%"</dd></div>
    <div><dt>"Wishing"</dt><dd>"{flight.mind.wishing}%"</dd></div>
    <div><dt>"Average gap"</dt><dd>{length(flight.average_gap)}</dd></div>
    <div><dt>"Strikers to goal"</dt><dd>{gain_text(flight.strikers_gain)}</dd></div>
  </dl>
}

view Paper(viewing: Viewing) {
  var size: Point = vec2(0.0, 0.0)
  var zoom = Zoom.new()

  // It's painted afresh for each zoom, so that the lines stay fine and the names stay one size.
  live camera = ink.camera_over_sheet(@size * @zoom.scale)

  fn keep_measured(canvas: HTMLCanvasElement) {
    ResizeObserver(_ => @size = size_of(canvas)).observe(canvas)
  }

  task paint {
    restart on @camera, viewing

    await next_draw()
    canvas = document.element("canvas#flight")
    density = min(window.device_pixel_ratio, most_pixels / max(@camera.size.x, @camera.size.y))
    blank = Canvas.wiped(canvas, @camera, density) else return
    with Surface = blank { past_flight.draw(past_flight.pen_for(@camera), viewing) }
  }

  <div class="paper">
    <Zoomable label="The flight" zoom={edit @zoom}>
      <canvas
        id="flight"
        role="img"
        aria-label="Where everyone stood, and where they went back"
        on.mount={keep_measured(element)}
      ></canvas>
    </Zoomable>
  </div>
}
