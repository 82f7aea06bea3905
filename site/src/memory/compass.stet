// Finding a place again from two others, as with a pair of compasses: swing an arc around each,
// and stand where the arcs cross.
import ./rounding { Step, is_paced, is_rooted, keeps_its_sides, stays_near }
import ./spot { Spot }

part arcs

// A distance is kept as its square, which is a whole number of square centimetres. The limit has
// room for the ground's diagonal, remembered half as long again.
pub const max_squared = 200_000_000
pub type Squared = Int where 0 <= it <= max_squared

// How far away two things are. Two arcs cross twice, and `is_clockwise` says which crossing is
// meant: whether the first thing, the second and the player go round clockwise, seen from above.
pub data Sighting { to_first: Squared, to_second: Squared, is_clockwise: Bool }

pub fn sight(from: Spot, first: Spot, second: Spot) -> Sighting {
  Sighting {
    to_first: first.squared_distance(from),
    to_second: second.squared_distance(from),
    is_clockwise: doubled_area(first, second, from) >= 0,
  }
}

// Twice the area of the triangle, which is negative if its corners go anticlockwise.
fn doubled_area(a: Spot, b: Spot, c: Spot) -> Int {
  (b.x - a.x) * (c.y - a.y) - (b.y - a.y) * (c.x - a.x)
}

// How far a place is along the line from one thing to another, and how far across it. Both are
// multiplied by twice that line's length, which keeps them whole.
data Offset { along: Scaled, across: Scaled }
type Scaled = Int where -400_000_000 <= it <= 400_000_000

// A place in whole centimetres which, unlike a Spot, may be off the ground.
pub data Place { x: Int, y: Int }

// The spot on the ground that's nearest to where the arcs lead.
pub fn crossing(first: Spot, second: Spot, sighting: Sighting) -> Spot {
  place = follow_arcs(first, second, sighting)
  Spot.nearest(place.x, place.y)
}

// Where the arcs around `first` and `second` cross. If they miss each other, it's the point of the
// first arc that comes closest to the second.
pub fn follow_arcs(first: Spot, second: Spot, sighting: Sighting) -> Place {
  // Arcs with one centre give no direction, so go along the runway.
  if first == second {
    return Place { x: first.x + sighting.to_first.isqrt(), y: first.y }
  }

  pace_out(first, second, solve(first.squared_distance(second), sighting))
}

// This is the law of cosines, in a triangle whose base has the square `base`.
fn solve(base: Squared, sighting: Sighting) -> Offset {
  along = sighting.to_first - sighting.to_second + base
  reach_squared = 4 * base * sighting.to_first
  if along * along > reach_squared {
    return Offset { along: along.sign() * reach_squared.isqrt(), across: 0 }
  }

  across = (reach_squared - along * along).isqrt()
  Offset { along, across: if sighting.is_clockwise { across } else { -across } }
}

fn pace_out(first: Spot, second: Spot, offset: Offset) -> Place {
  (dx, dy) = (second.x - first.x, second.y - first.y)
  scale = 2 * first.squared_distance(second)
  Place {
    x: first.x + (offset.along * dx - offset.across * dy) / scale,
    y: first.y + (offset.along * dy + offset.across * dx) / scale,
  }
}

// A true sighting of any two different places leads back to the very spot that it was taken from.
pub proof fn leads_back(from: Spot, first: Spot, second: Spot) {
  require first != second
  claim crossing(first, second, sight(from, first, second)) == from

  (dx, dy) = (second.x - first.x, second.y - first.y)
  (x, y) = (from.x - first.x, from.y - first.y)
  offset = Offset { along: 2 * (dx * x + dy * y), across: 2 * (dx * y - dy * x) }
  solves_exactly(first.squared_distance(second), sight(from, first, second), offset)
  paces_exactly(from, first, second, offset)
}

// By Pythagoras, what's under the root is a perfect square, so the root loses nothing.
proof fn solves_exactly(base: Squared, sighting: Sighting, offset: Offset) {
  require offset.along == sighting.to_first - sighting.to_second + base
  require 4 * base * sighting.to_first - offset.along * offset.along
    == offset.across * offset.across
  require sighting.is_clockwise == (offset.across >= 0)
  claim solve(base, sighting) == offset
}

// Both divisions come out even, so they lose nothing either.
proof fn paces_exactly(to: Spot, first: Spot, second: Spot, offset: Offset) {
  spec dx = second.x - first.x
  spec dy = second.y - first.y
  spec scale = 2 * first.squared_distance(second)

  require scale > 0
  require offset.along * dx - offset.across * dy == (to.x - first.x) * scale
  require offset.along * dy + offset.across * dx == (to.y - first.y) * scale

  claim pace_out(first, second, offset) == Place { x: to.x, y: to.y }
}
