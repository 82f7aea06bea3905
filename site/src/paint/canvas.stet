// The browser's canvas, as a surface for a pen.
import browser
import math { pi, tau }
import vectors { vec2 }
import ../memory/spot { Point }
import ./camera { Camera }
import ./surface { Outline, Surface }

pub type Canvas { context: CanvasRenderingContext2D }

pub fn size_of(canvas: HTMLCanvasElement) -> Point {
  vec2(F64(canvas.client_width), F64(canvas.client_height))
}

// Wipes the canvas, and gives it `density` pixels across each of the camera's.
pub fn Canvas.wiped(canvas: HTMLCanvasElement, camera: Camera, density: F64) -> Canvas? {
  width = (camera.size.x * density).round().to_int_clamped()
  height = (camera.size.y * density).round().to_int_clamped()
  if width == 0 or height == 0 { return none }
  if canvas.width != width { canvas.width = width }
  if canvas.height != height { canvas.height = height }

  context = try canvas.get_context("2d")
  context.reset_transform()
  context.clear_rect(0, 0, width, height)
  origin = camera.pixel_at(vec2(0.0, 0.0)) * density
  context.translate(origin.x, origin.y)
  context.scale(camera.scale * density, camera.scale * density)
  if camera.is_turned { context.rotate(pi / 2.0) }
  context.line_cap = :round
  context.line_join = :round
  context.text_align = :center
  Canvas { context }
}

// Covers it with a canvas of the same size, pixel for pixel.
pub fn Canvas.cover_with(self, other: HTMLCanvasElement) {
  @context.save()
  @context.reset_transform()
  @context.draw_image(other, 0, 0)
  @context.restore()
}

pub Canvas is Surface {
  fn enter(self, at: Point, angle: F64, scale: F64) {
    @context.save()
    @context.translate(at.x, at.y)
    @context.rotate(angle)
    @context.scale(scale, scale)
  }

  fn leave(self) { @context.restore() }

  fn opacity(self) -> F64 { @context.global_alpha }

  fn set_opacity(self, opacity: F64) { @context.global_alpha = opacity }

  fn fill_box(self, centre: Point, size: Point, colour: Str) {
    @context.fill_style = colour
    @context.fill_rect(centre.x - size.x / 2.0, centre.y - size.y / 2.0, size.x, size.y)
  }

  fn fill(self, outline: Outline, colour: Str) {
    @trace(outline)
    @context.fill_style = colour
    @context.fill()
  }

  fn stroke(self, outline: Outline, width: F64, colour: Str) {
    @trace(outline)
    @context.line_width = width
    @context.stroke_style = colour
    @context.stroke()
  }

  fn write(self, text: Str, baseline: F64, font: Str, colour: Str, edge: Str?) {
    @context.font = font
    if edge is some(edge_colour) {
      @context.line_width = 3.5
      @context.stroke_style = edge_colour
      @context.stroke_text(text, 0, baseline)
    }

    @context.fill_style = colour
    @context.fill_text(text, 0, baseline)
  }
}

fn Canvas.trace(self, outline: Outline) {
  @context.begin_path()
  match outline {
    :oval(centre, radii) => @context.ellipse(centre.x, centre.y, radii.x, radii.y, 0, 0, tau)
    :arc(centre, radius, from, to) => @context.arc(centre.x, centre.y, radius, from, to)
    :wedge(centre, radius, from, to) => {
      @context.line_to(centre.x, centre.y)
      @context.arc(centre.x, centre.y, radius, from, to)
    }
    :through(points) => for point in points { @context.line_to(point.x, point.y) }
  }
}
