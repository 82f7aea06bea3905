// What a pen draws on. On the page it's a canvas, and a test puts tracing paper in its place.
import ../memory/spot { Point }

// An arc goes clockwise, from the smaller angle to the larger.
pub type Outline =
  | oval(centre: Point, radii: Point)
  | arc(centre: Point, radius: F64, from: F64, to: F64)
  | wedge(centre: Point, radius: F64, from: F64, to: F64)
  | through(points: [Point])

pub port Surface {
  // Moves the origin to `at`, and turns and scales the axes, until the next `leave`.
  enter(at: Point, angle: F64, scale: F64)
  leave()
  opacity() readonly -> F64
  set_opacity(opacity: F64)
  fill_box(centre: Point, size: Point, colour: Str)
  fill(outline: Outline, colour: Str)
  stroke(outline: Outline, width: F64, colour: Str)

  // The text is centred on the y axis, and may have an edge of another colour.
  write(text: Str, baseline: F64, font: Str, colour: Str, edge: Str?)
}
