// The pitch, which the ball keeps to and strays are waved back onto.
import ./spot { Spot }

// In centimetres.
pub const half_length = 3400
pub const half_width = 1400

// It's 68 m by 28 m, and its edge counts as on.
pub spec fn has(spot: Spot) -> Bool { 2 * spot.x.abs() <= 6800 and 2 * spot.y.abs() <= 2800 }

pub fn nearest(to: Spot) -> Spot {
  claim has(result) and (result == to) == has(to)
  claim every other: Spot {
    if has(other) { to.squared_distance(result) <= to.squared_distance(other) }
  }

  Spot { x: to.x.clamp(-half_length, half_length), y: to.y.clamp(-half_width, half_width) }
}

// How far off it a spot is, in square centimetres.
pub fn squared_overstep(spot: Spot) -> Int {
  claim result >= 0 and (result == 0) == has(spot)

  spot.squared_distance(nearest(spot))
}

expect nearest(Spot { x: 3400, y: -1400 }) == Spot { x: 3400, y: -1400 }
expect nearest(Spot { x: -3401, y: 20 }) == Spot { x: -3400, y: 20 }
expect nearest(Spot { x: 3700, y: 1800 }) == Spot { x: 3400, y: 1400 }
