// Flat shapes on a canvas. Positions, radii and widths are all in metres.
import browser
import math { pi, tau }
import vectors { vec2 }
import ../memory/spot { Point }
import ./camera { Camera }
import ./colours

pub type Pen { context: CanvasRenderingContext2D, camera: Camera }

pub fn size_of(canvas: HTMLCanvasElement) -> Point {
  vec2(F64(canvas.client_width), F64(canvas.client_height))
}

// Wipes the canvas, and gives it `density` pixels across each of the camera's.
pub fn Pen.on(canvas: HTMLCanvasElement, camera: Camera, density: F64) -> Pen? {
  width = (camera.size.x * density).round().to_int_clamped()
  height = (camera.size.y * density).round().to_int_clamped()
  if width == 0 or height == 0 { return none }
  if canvas.width != width { canvas.width = width }
  if canvas.height != height { canvas.height = height }

  context = try canvas.get_context("2d")
  context.reset_transform()
  context.clear_rect(0, 0, width, height)
  origin = camera.pixel_at(vec2(0.0, 0.0)) * density
  context.translate(origin.x, origin.y)
  context.scale(camera.scale * density, camera.scale * density)
  if camera.is_turned { context.rotate(pi / 2.0) }
  context.line_cap = :round
  context.line_join = :round
  context.text_align = :center
  Pen { context, camera }
}

pub fn direction(angle: F64) -> Point { vec2(angle.cos(), angle.sin()) }

pub fn angle_of(way: Point) -> F64 { way.y.atan2(way.x) }

// Runs `draw` with the origin moved to `at`, and the x axis turned to `angle`.
pub fn Pen.placed(self, at: Point, angle: F64, draw: fn(), scale: F64 = 1.0) {
  @context.save()
  @context.translate(at.x, at.y)
  @context.rotate(angle)
  @context.scale(scale, scale)
  draw()
  @context.restore()
}

pub fn Pen.faded(self, opacity: F64, draw: fn()) {
  if opacity <= 0.0 { return }
  before = @context.global_alpha
  @context.global_alpha = before * opacity
  draw()
  @context.global_alpha = before
}

pub fn Pen.box(self, centre: Point, size: Point, colour: Str) {
  @context.fill_style = colour
  @context.fill_rect(centre.x - size.x / 2.0, centre.y - size.y / 2.0, size.x, size.y)
}

pub fn Pen.oval(self, centre: Point, radii: Point, colour: Str) {
  @context.begin_path()
  @context.ellipse(centre.x, centre.y, radii.x, radii.y, 0, 0, tau)
  @fill(colour)
}

pub fn Pen.disc(self, centre: Point, radius: F64, colour: Str) {
  @oval(centre, vec2(radius, radius), colour)
}

pub fn Pen.arc(self, centre: Point, radius: F64, from: F64, to: F64, width: F64, colour: Str) {
  @context.begin_path()
  @context.arc(centre.x, centre.y, radius, min(from, to), max(from, to))
  @stroke(width, colour)
}

pub fn Pen.wedge(self, centre: Point, radius: F64, from: F64, to: F64, colour: Str) {
  @trace([centre])
  @context.arc(centre.x, centre.y, radius, min(from, to), max(from, to))
  @fill(colour)
}

pub fn Pen.ring(self, centre: Point, radius: F64, width: F64, colour: Str) {
  @arc(centre, radius, 0.0, tau, width, colour)
}

pub fn Pen.shape(self, corners: [Point], colour: Str) {
  @trace(corners)
  @fill(colour)
}

pub fn Pen.line(self, points: [Point], width: F64, colour: Str) {
  @trace(points)
  @stroke(width, colour)
}

// Writes upright text, centred on `at`, whose letters are `height` metres tall.
pub fn Pen.write(self, text: Str, at: Point, height: F64, colour: Str) {
  // Browsers lay out a very small font badly, so this scales down one of an ordinary size.
  @placed(at, @upright(), scale: height / 16.0, () => {
    @context.font = "700 16px system-ui, sans-serif"
    @context.fill_style = colour
    @context.fill_text(text, 0, 5.7)
  })
}

// Writes a name just above `at`. It's the same size on any screen, and edged to stand out.
pub fn Pen.label(self, text: Str, at: Point, colour: Str) {
  @placed(at, @upright(), scale: 1.0 / @camera.scale, () => {
    lift = 1.4 * @camera.scale + 4.0
    @context.font = "600 11px system-ui, sans-serif"
    @context.line_width = 3.5
    @context.stroke_style = colours.night
    @context.stroke_text(text, 0, -lift)
    @context.fill_style = colour
    @context.fill_text(text, 0, -lift)
  })
}

fn Pen.upright(self) -> F64 {
  if @camera.is_turned { -pi / 2.0 } else { 0.0 }
}

fn Pen.trace(self, points: [Point]) {
  @context.begin_path()
  for point in points { @context.line_to(point.x, point.y) }
}

fn Pen.fill(self, colour: Str) {
  @context.fill_style = colour
  @context.fill()
}

fn Pen.stroke(self, width: F64, colour: Str) {
  @context.line_width = width
  @context.stroke_style = colour
  @context.stroke()
}
