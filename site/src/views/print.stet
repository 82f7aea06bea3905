// The print on its sheet of paper: small beside the island, and large in a dialog.
import browser
import icons { Icon }
import vectors { vec2 }
import extra/zoomable { Zoomable }
import widgets/dialog
import ../dry_ink
import ../graphics
import ../island/flight { FlightNumber }
import ../lookback/flight_dialog { FlightDialog }
import ../lookback/state as lookback
import ../memory/recall { Mind }
import ../paint/canvas { Canvas }
import ../paint/dry_canvas { DryCanvas }
import ../paint/ink
import ../paint/pen { Pen }
import ../paint/surface { Surface }
import ../session
import ./flight_log { FlightLog }
import ./picture

// This changes whenever the ink of the flight under way does, and is much cheaper to compare.
data WetInkVersion { turns: Size, mind: Mind, flight_number: FlightNumber? }

live wet_ink_version = WetInkVersion {
  turns: session.island.wet_turns(),
  mind: session.island.mind,
  flight_number: session.island.flight?.number,
}

action ask_for_new_sheet() {
  skip if running

  detail = "This print will be gone. A flight that's under way goes on the new sheet."
  if await dialog.confirm(
    "Start a new sheet?",
    detail: detail,
    accept: "Start again",
    is_destructive: true,
  ) {
    dry_ink.erase()
  }
}

pub view PrintCard() {
  var is_enlarged = false

  <section>
    <header>
      <h2>"The print"</h2>
      <small class="flights">{session.print_title}</small>
    </header>
    <Unreadable/>
    <button class="plain preview" aria-label="Enlarge the print" on.click={@is_enlarged = true}>
      <PrintCanvas id="print" width={840.0}/>
      <span class="enlarge"><Icon name={icons.maximize_2}/>"Enlarge"</span>
    </button>
    <p class="muted">
      "Colour fills the gaps between where people stood and where they went back."
    </p>
  </section>
  if @is_enlarged { <Gallery on.close={@is_enlarged = false}/> }
  if lookback.opened is some(opened) { <FlightDialog opened={opened}/> }
}

view Unreadable() {
  count = dry_ink.unreadable.size

  if count > 0 {
    <p class="unreadable alert warning">"{count.with_noun("saved flight")} couldn't be read"</p>
  }
}

view Gallery(on.close) {
  var painted: Size = 0

  fn open_ink(click: PointerEvent) {
    lookback.open_ink_at(
      ink.camera_for_width(click.width).point_at(vec2(click.x, click.y)),
      @painted,
    )
  }

  <dialog.Dialog class="gallery" aria-label="The print" on.close={on.close()}>
    <div class="row">
      <h2>"The print"</h2>
      <small>{session.print_title}</small>
      <div class="row end">
        <button class="primary" on.click={picture.save()}>
          <Icon name={icons.download}/>"Save picture"
        </button>
        <button disabled={not dry_ink.has_anything_saved} on.click={ask_for_new_sheet()}>
          "New sheet"
        </button>
        <button class="ghost icon" aria-label="Close" on.click={on.close()}>
          <Icon name={icons.x}/>
        </button>
      </div>
    </div>
    <Unreadable/>
    <Zoomable label="The print, enlarged">
      // Without a pointer, a flight is opened from the log.
      <div role="presentation" on.click={open_ink(event)}>
        <PrintCanvas width={2520.0} painted={edit @painted}/>
      </div>
    </Zoomable>
    if not dry_ink.layers.is_empty() {
      <p class="muted hint">"Click any ink, or a row below, to look back at that flight."</p>
    }
    <FlightLog/>
  </dialog.Dialog>
}

// `width` is in the canvas's own pixels, which CSS then fits to the page. `painted` is how many of
// the print's flights are on it so far.
view PrintCanvas(width: F64, edit painted: Size = 0, ...canvas) {
  fn keep_painted(canvas: HTMLCanvasElement) {
    pen = Pen { camera: ink.camera_for_width(width) }
    var dry = DryCanvas.blank(pen) else return
    loop {
      dry.paint_next_batch(dry_ink.layers)
      @painted = dry.ids.size
      shown = Canvas.wiped(canvas, pen.camera, 1.0) else return
      shown.cover_with(dry.element)
      with Surface = shown { ink.draw_wet(pen, session.island) }
      await wait_for_more_to_paint(dry.ids)
    }
  }

  <canvas role="img" aria-label="The print" on.mount={await keep_painted(element)} ...></canvas>
}

// `painted` has the ids of the flights that have just been shown, under the wet ink as it is now.
fn wait_for_more_to_paint(painted: [Text]) {
  (wet, resets) = (@wet_ink_version, graphics.resets)

  // A long print fills in at one batch a frame.
  if painted.size < dry_ink.layers.size { _ = await Window.next_frame() }

  // An open flight hides the print, and shouldn't have to wait for the rest of it.
  await until graphics.resets != resets
    or (not lookback.is_open and (dry_ink.ids != painted or @wet_ink_version != wet))
}
