// Everything that moves on the ground, and the rule that keeps it apart from the plane. Distances
// are in metres from the centre of the pitch, and the runway runs the whole length of the island.
import vectors { vec2 }
import ../memory/spot { Point }

pub const runway_edge = 15.0

// Time passes in ticks of this many seconds, so that a match is the same on every screen.
pub const tick = 1.0 / 60.0

// A figure is drawn within its radius.
pub table Kind | radius: F64 {
  person       | 1.0
  ball         | 0.5
  goal         | 3.0
  dog          | 1.5
  bicycle      | 1.6
}

pub data Figure {
  kind: Kind,
  at: Point,
  velocity: Point = vec2(0.0, 0.0),
  facing: Point = vec2(1.0, 0.0),
}

// Not so much as a tail is over the tarmac.
pub fn Figure.is_clear(self) -> Bool {
  @at.y + @kind.radius < -runway_edge or @at.y - @kind.radius > runway_edge
}

// `plane` is how many seconds ago the plane began its approach, or none while it's away.
pub type Airfield { pub readonly figures: List<Figure>, pub readonly plane: F64? = none }
  // From the start of the plane's approach until it has gone, the runway is entirely clear.
  claim if @plane is not none {
    every figure in @figures { figure.is_clear() }
  }
  // Nothing gets out of that rule by leaving the list, or by turning into something smaller.
  claim every method { has_same_figures(self, old self) }

pub spec fn has_same_figures(one: Airfield, other: Airfield) -> Bool {
  one.figures.size == other.figures.size
    and every id in 0..one.figures.size { one.figures[id].kind == other.figures[id].kind }
}

pub fn Airfield.new(take figures: List<Figure>) -> Airfield { Airfield { figures } }

// The same rule, said without `is_clear`: no point of any figure is on the runway with the plane.
pub proof fn nobody_is_run_over(airfield: Airfield, id: Size, tarmac: F64) {
  require airfield.plane is not none, id < airfield.figures.size
  require -15.0 <= tarmac <= 15.0

  spec figure = airfield.figures[id]
  claim not (figure.at.y - figure.kind.radius <= tarmac <= figure.at.y + figure.kind.radius)
}

// Returns false if the plane has to keep circling.
pub fn Airfield.admit_plane(edit self) -> Bool {
  claim result == @figures.all(figure => figure.is_clear())
  claim if result { @plane is not none } else { @plane is none }
  claim identical(@figures, old @figures)

  if @figures.any(figure => not figure.is_clear()) { return false }
  @plane = 0.0
  true
}

// Moves the plane on by a tick. It's gone once it has been here for `visit_seconds`.
pub fn Airfield.fly_plane(edit self, visit_seconds: F64) {
  seconds = (@plane else return) + tick
  @plane = if seconds < visit_seconds { seconds } else { none }
}

pub fn Airfield.at(self, id: Size) -> Point { @figures[id].at }

// Every move comes through here. While the plane is in, one onto the runway is refused.
pub fn Airfield.put(edit self, id: Size, at: Point, velocity: Point = vec2(0.0, 0.0)) {
  claim if @plane is none { identical(@figures[id].at, at) }
  claim identical(@plane, old @plane)
  claim every other in 0..@figures.size {
    other == id or identical(@figures[other], (old @figures)[other])
  }

  figure = @figures[id]
  facing = (figure.facing + velocity * 0.04).normalize() else figure.facing
  moved = Figure { ..figure, at, velocity, facing }
  if @plane is none or moved.is_clear() { @figures[id] = moved }
}

// Runs for a tick toward `target`, on a curve, as someone does who's playing.
pub fn Airfield.steer(edit self, id: Size, target: Point, speed: F64) {
  way = target - @at(id)
  wanted = way.normalize_or_zero() * min(speed, way.length() * 3.0)
  velocity = @figures[id].velocity.mix(wanted, 0.09)
  @put(id, @at(id) + velocity * tick, velocity: velocity)
}

// Goes for a tick straight toward `target`, and in the end stops on it exactly.
pub fn Airfield.walk(edit self, id: Size, target: Point, speed: F64) {
  way = target - @at(id)
  easing = min(@figures[id].velocity.length() + 1.0, 1.5 + way.length() * 7.0)
  velocity = way.normalize_or_zero() * min(speed, easing)
  if way.length() <= velocity.length() * tick {
    @put(id, target)
  } else {
    @put(id, @at(id) + velocity * tick, velocity: velocity)
  }
}
