// Places on the ground, in whole centimetres from the centre of the pitch. Whole numbers are what
// let a perfect memory bring a player back exactly, with no rounding left over.
import json { Json }
import vectors { Vec2, vec2 }

// x runs along the runway, and y across it toward the lagoon. The ground takes in both verges.
const ground_half_length = 4000
const ground_half_width = 1950

pub type Along = Int where -ground_half_length <= it <= ground_half_length
pub type Across = Int where -ground_half_width <= it <= ground_half_width
pub data Spot is Json { x: Along, y: Across }

// A position in metres, for things that move smoothly.
pub type Point = Vec2<F64>

// However wrong a memory is, it stops short of the ocean and the houses.
pub fn Spot.nearest(x: Int, y: Int) -> Spot {
  claim every other: Spot {
    (result.x - x).abs() <= (other.x - x).abs() and (result.y - y).abs() <= (other.y - y).abs()
  }

  Spot {
    x: x.clamp(-ground_half_length, ground_half_length),
    y: y.clamp(-ground_half_width, ground_half_width),
  }
}

pub fn Spot.under(point: Point) -> Spot {
  // On the ground, it's the nearest whole centimetre.
  claim if point.x.abs() <= 40.0 and point.y.abs() <= 19.5 {
    (result.point().x - point.x).abs() < 0.0051 and (result.point().y - point.y).abs() < 0.0051
  }

  centimetres = point * 100.0
  Spot.nearest(centimetres.x.round().to_int_clamped(), centimetres.y.round().to_int_clamped())
}

pub fn Spot.point(self) -> Point { vec2(F64(@x) / 100.0, F64(@y) / 100.0) }

pub fn Spot.squared_distance(self, other: Spot) -> Int {
  (dx, dy) = (other.x - @x, other.y - @y)
  dx * dx + dy * dy
}

pub fn Spot.metres_to(self, other: Spot) -> F64 { metres(@squared_distance(other)) }

// Turns a squared distance in centimetres into a plain one in metres.
pub fn metres(squared: Int) -> F64 { F64(squared).sqrt() / 100.0 }

expect Spot { x: 100, y: 100 }.metres_to(Spot { x: 400, y: -300 }) == 5.0
expect Spot.under(vec2(1.236, -99.0)) == Spot { x: 124, y: -1950 }

test "a spot is the one under its own point" (spot: Spot) {
  expect Spot.under(spot.point()) == spot
}
