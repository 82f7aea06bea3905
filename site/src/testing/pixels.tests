// Looking at a point of the ground on one of the page's canvases, or clicking it.
import test_tabs { BrowserTab, css }
import vectors { vec2 }
import ../memory/spot { Point }
import ../paint/camera { Camera }
import ../paint/ink

pub table PageCanvas | selector: Str     | is_paper: Bool {
  backdrop           | "#backdrop"       | false
  players            | "#action"         | false
  small_print        | "#print"          | true
  enlarged_print     | ".gallery canvas" | true
  open_flight        | "#flight"         | true
}

// It goes by the canvas's present size, so it follows any zoom.
pub fn camera_of(tab: BrowserTab, canvas: PageCanvas) -> Camera {
  box = tab.bounding_box(css(canvas.selector))
  size = vec2(box.width, box.height)
  if canvas.is_paper { ink.camera_to_fit(size) } else { Camera.over_island(size) }
}

pub fn pixel_at(tab: BrowserTab, canvas: PageCanvas, point: Point) -> Point {
  camera_of(tab, canvas).pixel_at(point)
}

// It's "clear" where there's no paint.
pub fn colour_of_pixel(tab: BrowserTab, canvas: PageCanvas, pixel: Point) -> Text {
  colour = tab.color_at(css(canvas.selector), pixel.x, pixel.y)
  if colour.a == 0 { "clear" } else { "#{colour.r.hex(2)}{colour.g.hex(2)}{colour.b.hex(2)}" }
}

pub fn colour_at(tab: BrowserTab, canvas: PageCanvas, point: Point) -> Text {
  colour_of_pixel(tab, canvas, pixel_at(tab, canvas, point))
}

pub fn click_at(tab: BrowserTab, canvas: PageCanvas, point: Point) {
  pixel = pixel_at(tab, canvas, point)
  tab.point_at(css(canvas.selector), pixel.x, pixel.y)
  tab.pointer_down()
  tab.pointer_up()
}
