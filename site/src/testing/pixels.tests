// Finding a point of the ground on the page's canvases.
import test_tabs { BrowserTab, css }
import vectors { vec2 }
import ../memory/spot { Point }
import ../paint/camera { Camera }

pub fn pixel_at(tab: BrowserTab, point: Point) -> Point {
  box = tab.bounding_box(css("#action"))
  Camera.over_island(vec2(box.width, box.height)).pixel_at(point)
}

// The colour of one of the island's canvases at a point of the island, or "clear".
pub fn colour_at(tab: BrowserTab, canvas: Str, point: Point) -> Text {
  colour_of_pixel(tab, canvas, pixel_at(tab, point))
}

pub fn colour_of_pixel(tab: BrowserTab, canvas: Str, pixel: Point) -> Text {
  colour = tab.color_at(css(canvas), pixel.x, pixel.y)
  if colour.a == 0 { "clear" } else { "#{colour.r.hex(2)}{colour.g.hex(2)}{colour.b.hex(2)}" }
}
