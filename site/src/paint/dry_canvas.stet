// A long print is slow to paint, so its dry ink builds up on a hidden canvas, a batch at a time.
import browser
import ../layers { Layer }
import ./canvas { Canvas }
import ./ink
import ./pen { Pen }
import ./surface { Surface }

const flights_per_batch = 50

pub type DryCanvas {
  pub readonly element: HTMLCanvasElement,
  // The flights that are on it so far, from the bottom up.
  pub readonly ids: List<Text> = [],
  surface: Canvas,
  pen: Pen,
}

pub fn DryCanvas.blank(pen: Pen) -> DryCanvas? {
  element = document.create_element("canvas")

  // This keeps it off the GPU, where a browser may drop what's been painted.
  _ = element.get_context("2d", will_read_frequently: true)
  var blank = DryCanvas { element, surface: try Canvas.wiped(element, pen.camera, 1.0), pen }
  blank.start_over()
  blank
}

// Ink can only go on top, so it starts over if a flight has gone, or has come in underneath.
pub fn DryCanvas.paint_next_batch(edit self, print: [Layer]) {
  if not print.map(layer => layer.id).starts_with(@ids) { @start_over() }
  batch = print[@ids.size..min(@ids.size + flights_per_batch, print.size)]
  with Surface = @surface { ink.draw_dry(@pen, batch) }
  @ids += batch.map(layer => layer.id)
}

// The paper is opaque, so it covers any ink.
fn DryCanvas.start_over(edit self) {
  with Surface = @surface { ink.draw_paper(@pen) }
  @ids = []
}
