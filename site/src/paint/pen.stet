// Flat shapes on a surface. Positions, radii and widths are all in metres.
import math { pi, tau }
import vectors { vec2 }
import ../memory/spot { Point }
import ./camera { Camera }
import ./colours { Ground }
import ./surface { Surface }

// `nib` scales what only marks a place, such as a line or a dot, and has no true size.
pub data Pen { camera: Camera, nib: F64 = 1.0, ground: Ground = :island }

pub fn direction(angle: F64) -> Point { vec2(angle.cos(), angle.sin()) }

pub fn angle_of(way: Point) -> F64 { way.y.atan2(way.x) }

// Runs `draw` with the origin moved to `at`, and the x axis turned to `angle`.
pub fn Pen.placed(self, at: Point, angle: F64, draw: fn(), scale: F64 = 1.0) {
  Surface.enter(at, angle, scale)
  draw()
  Surface.leave()
}

pub fn Pen.faded(self, opacity: F64, draw: fn()) {
  if opacity <= 0.0 { return }
  before = Surface.opacity()
  Surface.set_opacity(before * opacity)
  draw()
  Surface.set_opacity(before)
}

pub fn Pen.box(self, centre: Point, size: Point, colour: Str) {
  Surface.fill_box(centre, size, colour)
}

pub fn Pen.oval(self, centre: Point, radii: Point, colour: Str) {
  Surface.fill(:oval(centre, radii), colour)
}

pub fn Pen.disc(self, centre: Point, radius: F64, colour: Str) {
  @oval(centre, vec2(radius, radius), colour)
}

pub fn Pen.dot(self, centre: Point, radius: F64, colour: Str) {
  @disc(centre, radius * @nib, colour)
}

pub fn Pen.arc(self, centre: Point, radius: F64, from: F64, to: F64, width: F64, colour: Str) {
  Surface.stroke(:arc(centre, radius, min(from, to), max(from, to)), width * @nib, colour)
}

pub fn Pen.wedge(self, centre: Point, radius: F64, from: F64, to: F64, colour: Str) {
  Surface.fill(:wedge(centre, radius, min(from, to), max(from, to)), colour)
}

pub fn Pen.ring(self, centre: Point, radius: F64, width: F64, colour: Str) {
  @arc(centre, radius, 0.0, tau, width, colour)
}

pub fn Pen.shape(self, corners: [Point], colour: Str) { Surface.fill(:through(corners), colour) }

pub fn Pen.line(self, points: [Point], width: F64, colour: Str) {
  Surface.stroke(:through(points), width * @nib, colour)
}

// There's a dot at each end, and each has an edge to stand out.
pub fn Pen.dotted_line(self, from: Point, to: Point, colour: Str) {
  steps = ((to - from).length() / (0.7 * @nib)).to_int_clamped() + 1
  for step in 0..=steps {
    at = from.mix(to, F64(step) / F64(steps))
    @dot(at, 0.3, @ground.edge)
    @dot(at, 0.2, colour)
  }
}

// An arrow that points along `way`, with an edge to stand out. However short, it has a whole head.
pub fn Pen.arrow(self, tip: Point, way: Point, length: F64, colour: Str) {
  (neck, tail) = (tip - way * @nib, tip - way * max(length, @nib))
  half = [(tip, 0.0), (neck, 0.85), (neck, 0.26), (tail, 0.26)]
  side = way.perpendicular() * @nib
  corners =
    half.map(((at, out)) => at + side * out) + half.reversed().map(((at, out)) => at - side * out)
  @line(corners, 0.5, @ground.edge)
  @shape(corners, colour)
  @line(corners, 0.08, @ground.plain)
}

// Writes upright text, centred on `at`, whose letters are `height` metres tall.
pub fn Pen.write(self, text: Str, at: Point, height: F64, colour: Str) {
  // Browsers lay out a very small font badly, so this scales down one of an ordinary size.
  @placed(at, @upright(), scale: height / 16.0, () => {
    Surface.write(text, 5.7, "700 16px system-ui, sans-serif", colour, none)
  })
}

// A name for what's `at` a point. It's the same size on any screen, and edged to stand out.
pub data Label { text: Text, at: Point, colour: Text }

// The room that a label takes for each letter, in pixels.
const letter = vec2(8.5, 12.0)

data Room { middle: Point, size: Point }

fn Room.overlaps(self, other: Room) -> Bool {
  apart = (@middle - other.middle).abs() - (@size + other.size) / 2.0
  apart.x < 0.0 and apart.y < 0.0
}

// Each goes just above its point, or below if an earlier one is in the way, or else is left out.
pub fn Pen.labels(self, labels: [Label]) {
  lift = 1.4 * @nib * @camera.scale + 8.0
  var taken = List<Room>()
  for label in labels {
    size = letter * vec2(F64(label.text.size), 1.0)
    for drop in [-lift, lift] {
      room = Room { middle: @camera.pixel_at(label.at) + vec2(0.0, drop), size }
      if taken.any(other => other.overlaps(room)) { continue }
      taken.push(room)
      @write_label(label, drop + 4.0)
      break
    }
  }
}

fn Pen.write_label(self, label: Label, baseline: F64) {
  font = "600 11px system-ui, sans-serif"
  @placed(label.at, @upright(), scale: 1.0 / @camera.scale, () => {
    Surface.write(label.text, baseline, font, label.colour, @ground.edge)
  })
}

fn Pen.upright(self) -> F64 {
  if @camera.is_turned { -pi / 2.0 } else { 0.0 }
}
