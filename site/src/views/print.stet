// The print on its sheet of paper: small beside the island, and large in a dialog.
import browser
import icons { Icon }
import vectors { vec2 }
import extra/zoomable { Zoomable }
import widgets/dialog
import ../dry_ink
import ../graphics
import ../lookback
import ../paint/canvas { Canvas }
import ../paint/ink
import ../paint/pen { Pen }
import ../paint/surface { Surface }
import ../session
import ./flight_log { FlightLog }
import ./open_flight { OpenFlight }
import ./picture

const flights_per_frame = 50

action ask_for_new_sheet() {
  skip if running

  detail = "This print will be gone. A flight that's under way goes on the new sheet."
  if await dialog.confirm(
    "Start a new sheet?",
    detail: detail,
    accept: "Start again",
    is_destructive: true,
  ) {
    dry_ink.erase()
  }
}

pub view PrintCard() {
  var is_enlarged = false

  <section>
    <header>
      <h2>"The print"</h2>
      <small class="flights">{session.print_title}</small>
    </header>
    <Unreadable/>
    <button class="plain preview" aria-label="Enlarge the print" on.click={@is_enlarged = true}>
      <Sheet id="print" width={840.0}/>
      <span class="enlarge"><Icon name={icons.maximize_2}/>"Enlarge"</span>
    </button>
    <p class="muted">
      "Colour fills the gaps between where people stood and where they went back."
    </p>
  </section>
  if @is_enlarged { <Gallery on.close={@is_enlarged = false}/> }
  if lookback.viewing is some(viewing) { <OpenFlight viewing={viewing}/> }
}

view Unreadable() {
  count = dry_ink.unreadable.size

  if count > 0 {
    <p class="unreadable alert warning">"{count.with_noun("saved flight")} couldn't be read"</p>
  }
}

view Gallery(on.close) {
  var painted: Size = 0

  fn open_ink(click: PointerEvent) {
    lookback.open_ink_at(ink.sheet_camera(click.width).point_at(vec2(click.x, click.y)), @painted)
  }

  <dialog.Dialog class="gallery" aria-label="The print" on.close={on.close()}>
    <div class="row">
      <h2>"The print"</h2>
      <small>{session.print_title}</small>
      <div class="row end">
        <button class="primary" on.click={picture.save()}>
          <Icon name={icons.download}/>"Save picture"
        </button>
        <button disabled={not dry_ink.has_anything_saved} on.click={ask_for_new_sheet()}>
          "New sheet"
        </button>
        <button class="ghost icon" aria-label="Close" on.click={on.close()}>
          <Icon name={icons.x}/>
        </button>
      </div>
    </div>
    <Unreadable/>
    <Zoomable label="The print, enlarged">
      // Without a pointer, a flight is opened from the log.
      <div role="presentation" on.click={open_ink(event)}>
        <Sheet width={2520.0} painted={edit @painted}/>
      </div>
    </Zoomable>
    if not dry_ink.layers.is_empty() {
      <p class="muted hint">"Click any ink, or a row below, to look back at that flight."</p>
    }
    <FlightLog/>
  </dialog.Dialog>
}

// `width` is in the canvas's own pixels, which CSS then fits to the page. `painted` is how many of
// the print's flights are on it so far.
view Sheet(width: F64, edit painted: Size = 0, ...canvas) {
  // A long print is slow to paint, so the dry ink builds up out of sight, and is copied from there.
  fn keep_painted(canvas: HTMLCanvasElement) {
    pen = Pen { camera: ink.sheet_camera(width) }
    hidden = document.create_element("canvas")

    // This keeps it off the GPU, where a browser may drop what's been painted.
    _ = hidden.get_context("2d", will_read_frequently: true)
    loop {
      paper = Canvas.wiped(hidden, pen.camera, 1.0) else return
      with Surface = paper { ink.draw_paper(pen) }
      var dried = List<Text>()
      while dry_ink.ids.starts_with(dried) {
        end = min(dried.size + flights_per_frame, dry_ink.ids.size)
        with Surface = paper { ink.draw_dry(pen, dry_ink.layers[dried.size..end]) }
        dried = dry_ink.ids[..end]
        @painted = end
        (wet, resets) = (session.wet_ink, graphics.resets)
        shown = Canvas.wiped(canvas, pen.camera, 1.0) else return
        shown.cover_with(hidden)
        with Surface = shown { ink.draw_wet(pen, session.island) }
        if end < dry_ink.ids.size { _ = await Window.next_frame() }

        // An open flight hides the sheet, and shouldn't have to wait for the rest of it.
        await until graphics.resets != resets
          or (not lookback.is_open and (dry_ink.ids != dried or session.wet_ink != wet))
      }
    }
  }

  <canvas role="img" aria-label="The print" on.mount={await keep_painted(element)} ...></canvas>
}
