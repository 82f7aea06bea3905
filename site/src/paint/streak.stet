// The shape of the ink in one gap, for painting it and for finding it under a click.
import ../island/impression { Gap, Shift }
import ../memory/spot { Point }

// A drop swells from the old place to the new one. Each of the two remembered lines has moved as
// well, and inks the ground that it swept over.
pub data Streak {
  first: [Point; 4],
  second: [Point; 4],
  tail: [Point; 3],
  head: Point,
  radius: F64,
}

// The ink has crossed the whole gap when `spread` is 1. Someone who's exactly right leaves none.
pub fn Streak.of(gap: Gap, spread: F64) -> Streak? {
  if gap.player.from == gap.player.to { return none }

  (from, to) = (gap.player.from.point(), reached(gap.player, spread))
  radius = (to - from).length().sqrt() * 0.36
  side = (to - from).normalize_or_zero().perpendicular() * radius
  Streak {
    first: [from, to, reached(gap.first, spread), gap.first.from.point()],
    second: [from, to, reached(gap.second, spread), gap.second.from.point()],
    tail: [from, to + side, to - side],
    head: to,
    radius,
  }
}

fn reached(shift: Shift, spread: F64) -> Point { shift.from.point().mix(shift.to.point(), spread) }

pub fn Streak.covers(self, point: Point) -> Bool {
  (point - @head).length() <= @radius
    or encloses(@tail, point)
    or encloses(@first, point)
    or encloses(@second, point)
}

// A canvas fills whatever an outline winds round, so one that crosses itself has two halves.
fn encloses(corners: [Point], point: Point) -> Bool {
  var winding = 0
  for at, corner in corners {
    (from, to) = (corner - point, corners[(at + 1) % corners.size] - point)
    if from.y <= 0.0 < to.y and from.cross(to) > 0.0 { winding += 1 }
    if to.y <= 0.0 < from.y and from.cross(to) < 0.0 { winding -= 1 }
  }

  winding != 0
}
