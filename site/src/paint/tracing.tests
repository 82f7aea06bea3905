// Tracing paper, which takes the canvas's place and keeps each mark, in the island's metres.
import math { tau }
import vectors { vec2 }
import ../island/island { Island }
import ../memory/recall { Placement }
import ../memory/spot { Point }
import ./camera { Camera }
import ./colours
import ./pen { Pen, direction }
import ./scene
import ./surface { Outline, Surface }

with Surface = Tracing()

pub type Form = filled | stroked | text(Text)

// `points` go round a filled shape or some text, or along the middle of a stroke.
pub data Mark { form: Form, points: List<Point>, width: F64, colour: Text, opacity: F64 }

pub const desk_pen = Pen { camera: Camera.over_island(vec2(922.0, 640.0)) }

// Every mark that `draw` makes. A closure draws on the surface of the file that it's written in, so
// that file has to say `with Surface = Tracing()` too.
pub fn traced(draw: fn()) -> List<Mark> {
  earlier = Surface.count()
  draw()
  Surface.marks_after(earlier)
}

// Every mark of one frame of the action. It has its own tracing, so that a page test can use it.
pub fn picture(island: Island, chosen: Size?, camera: Camera = desk_pen.camera) -> List<Mark> {
  var tracing = Tracing()
  with Surface = edit tracing { scene.draw_action(Pen { camera }, island, chosen) }
  tracing.marks
}

// The average of its points, which is the centre of a disc or a box.
pub fn Mark.middle(self) -> Point {
  var sum = vec2(0.0, 0.0)
  for point in @points { sum += point }
  sum / F64(@points.size)
}

// The least and the greatest corner of a box that holds all of its paint.
pub fn Mark.bounds(self) -> (Point, Point) {
  var least = @points[0], greatest = @points[0]
  for point in @points { (least, greatest) = (least.min(point), greatest.max(point)) }
  spread = vec2(@width, @width) / 2.0
  (least - spread, greatest + spread)
}

// Whether their boxes overlap, or come within `margin` of it.
pub fn Mark.meets(self, other: Mark, margin: F64 = 0.0) -> Bool {
  (one, another) = (@bounds(), other.bounds())
  apart = one.0.max(another.0) - one.1.min(another.1)
  apart.x < margin and apart.y < margin
}

// How far its paint goes from `centre`.
pub fn Mark.reach_from(self, centre: Point) -> F64 {
  var reach = 0.0
  for point in @points { reach = max(reach, (point - centre).length()) }
  reach + @width / 2.0
}

pub fn are_together(one: Point, other: Point) -> Bool { (one - other).length() < 1e-6 }

// Checks that a stray's wish shows over the star, and an arrow goes on from it, under names alone.
pub fn expect_two_steps(marks: [Mark], placement: Placement) {
  (wished, spot) = (placement.wished.point(), placement.spot.point())
  star = marks.find_where(mark => mark.colour == colours.lime) else panic("someone is marked")
  above = marks[star..].filter(mark => mark.opacity == 1.0 and mark.form is not :text(_))
  expect above.any(mark => mark.points == [placement.crossed.point(), wished])
  arrow = above.first_where(mark => mark.colour == colours.orange) else panic("the wave is drawn")
  expect above.last()?.points == arrow.points

  // Its tip is on the way from the wish to the player, and its tail reaches back to the wish.
  (tip, length) = (arrow.points[0], (spot - wished).length())
  expect ((tip - wished).length() + (spot - tip).length()).is_near(length, 1e-6)
  expect arrow.points.any(corner => (corner - wished).dot(spot - wished) < 1e-6)
}

// `unit` is where one metre along the x axis leads.
data Axes { origin: Point, unit: Point }

pub type Tracing {
  marks: List<Mark> = [],
  axes: Axes = Axes { origin: vec2(0.0, 0.0), unit: vec2(1.0, 0.0) },
  outer_axes: List<Axes> = [],
  alpha: F64 = 1.0,
}

pub fn Tracing.new() -> Tracing { Tracing {} }

pub Tracing is Surface {
  fn enter(edit self, at: Point, angle: F64, scale: F64) {
    @outer_axes.push(@axes)
    @axes = Axes { origin: @on_island(at), unit: @axes.unit.rotate(direction(angle)) * scale }
  }

  fn leave(edit self) {
    @axes = @outer_axes.pop() else panic("each leave follows an enter")
  }

  fn opacity(self) -> F64 { @alpha }

  fn set_opacity(edit self, opacity: F64) { @alpha = opacity }

  fn fill_box(edit self, centre: Point, size: Point, colour: Str) {
    @add(:filled, corners(centre, size), 0.0, colour)
  }

  fn fill(edit self, outline: Outline, colour: Str) { @add(:filled, follow(outline), 0.0, colour) }

  fn stroke(edit self, outline: Outline, width: F64, colour: Str) {
    @add(:stroked, follow(outline), width, colour)
  }

  // There are no fonts here, so each letter gets the room of a wide digit.
  fn write(edit self, text: Str, baseline: F64, font: Str, colour: Str, _edge: Str?) {
    pixels = font.split(' ').list().filter_map(word => word.strip_suffix("px")?.to_float())[0]
    size = vec2(F64(text.size), 1.0) * pixels * 0.75
    @add(:text(text), corners(vec2(0.0, baseline - size.y / 2.0), size), 0.0, colour)
  }
}

// Reading `Surface.marks` would copy them all, so `traced` asks these instead.
fn Tracing.count(self) -> Size { @marks.size }

fn Tracing.marks_after(self, count: Size) -> List<Mark> { @marks[count..] }

fn Tracing.on_island(self, point: Point) -> Point { @axes.origin + point.rotate(@axes.unit) }

fn Tracing.add(edit self, take form: Form, points: [Point], width: F64, colour: Str) {
  mark = Mark {
    form,
    points: points.map(point => @on_island(point)),
    width: width * @axes.unit.length(),
    colour,
    opacity: @alpha,
  }

  @marks.push(mark)
}

fn corners(centre: Point, size: Point) -> List<Point> {
  [vec2(-0.5, -0.5), vec2(0.5, -0.5), vec2(0.5, 0.5), vec2(-0.5, 0.5)].map(it => centre + it * size)
}

const curve_steps = 32

fn follow(outline: Outline) -> List<Point> {
  match outline {
    :oval(centre, radii) => sweep(0.0, tau)[..curve_steps].map(way => centre + way * radii)
    :arc(centre, radius, from, to) => sweep(from, to).map(way => centre + way * radius)
    :wedge(centre, radius, from, to) => [centre] + sweep(from, to).map(way => centre + way * radius)
    :through(points) => points
  }
}

fn sweep(from: F64, to: F64) -> List<Point> {
  List.filled_by(
    curve_steps + 1,
    step => direction(from + (to - from) * F64(step) / F64(curve_steps)),
  )
}
