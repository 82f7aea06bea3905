// How the island, in metres, is fitted to a canvas, in CSS pixels.
import vectors { vec2 }
import ../memory/spot { Point }

// `focus` is the point that's in the middle of the canvas, and `scale` is pixels to the metre. A
// camera that `is_turned` shows the runway from top to bottom.
pub data Camera { size: Point, focus: Point, scale: F64, is_turned: Bool = false }

// Shows the whole pitch, and a little of the water on each side.
pub fn Camera.over_island(size: Point) -> Camera {
  is_turned = size.y > size.x * 1.1
  (along, across) = if is_turned { (size.y, size.x) } else { (size.x, size.y) }
  Camera { size, focus: vec2(0.0, 3.8), scale: min(along / 83.0, across / 56.0), is_turned }
}

pub fn Camera.pixel_at(self, point: Point) -> Point {
  offset = (point - @focus) * @scale
  @size / 2.0 + if @is_turned { vec2(-offset.y, offset.x) } else { offset }
}

pub fn Camera.point_at(self, pixel: Point) -> Point {
  offset = (pixel - @size / 2.0) / @scale
  @focus + if @is_turned { vec2(offset.y, -offset.x) } else { offset }
}

test "the whole ground is in view, and each pixel leads back to its point" {
  size = each(vec2(900.0, 500.0), vec2(390.0, 600.0), vec2(500.0, 500.0), vec2(2000.0, 300.0))
  corner = vec2(each(-40.0, 40.0), each(-22.0, 22.0))
  camera = Camera.over_island(size)
  pixel = camera.pixel_at(corner)
  expect 0.0 < pixel.x < size.x and 0.0 < pixel.y < size.y
  expect (camera.point_at(pixel) - corner).length() < 1e-9
}
