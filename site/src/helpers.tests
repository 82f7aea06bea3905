// The page plays the same match for the same seed, so a test can run an island of its own beside
// it, to know where things should be.
import test_tabs { BrowserTab, css, open_blank_tab }
import vectors { vec2 }
import ./island/island { Island, Phase }
import ./memory/recall { Mind }
import ./memory/spot { Point }
import ./paint/camera { Camera }

pub fn open_match() -> BrowserTab {
  tab = open_blank_tab()
  tab.set_frame_rate(4)
  tab.visit("/?match=7")
  tab
}

pub fn twin_at(phase: Phase) -> Island {
  var island = Island(7, 22, Mind { sharpness: 70, wishing: 30 })
  while island.phase != phase { island.advance() }
  island
}

pub fn pixel_at(tab: BrowserTab, point: Point) -> Point {
  box = tab.bounding_box(css("#action"))
  Camera.over_island(vec2(box.width, box.height)).pixel_at(point)
}

// The colour of one of the island's canvases at a point of the island, or "clear".
pub fn colour_at(tab: BrowserTab, canvas: Str, point: Point) -> Text {
  colour_of_pixel(tab, canvas, pixel_at(tab, point))
}

pub fn colour_of_pixel(tab: BrowserTab, canvas: Str, pixel: Point) -> Text {
  colour = tab.color_at(css(canvas), pixel.x, pixel.y)
  if colour.a == 0 { "clear" } else { "#{colour.r.hex(2)}{colour.g.hex(2)}{colour.b.hex(2)}" }
}
