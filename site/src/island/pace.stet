// How long a turn takes, and how that's shared out between the arcs, the wish and any wave.
import ../easing { ease }
import ../memory/recall { Placement }
import ../memory/spot { Point }

// The share of the working by which a player has reached the crossing. They wish for the rest.
pub const crossing_reached = 0.8

// A player who's waved hurries through their working in this share of the turn, and then steps in.
const wave_begun = 0.65

// The first turns are slow, to show the method.
pub fn seconds_for_turn(turn: Size, crowd: Int) -> F64 {
  brisk = min(22.0 / F64(crowd), 1.4)
  max(brisk, 3.0 * (0.78).powi(turn))
}

// How far along each part of a turn is. A part begins at 0, and is done at 1.
pub data Pace { working: F64, wish: F64, wave: F64 }

pub fn Pace.new(placement: Placement, progress: F64) -> Pace {
  (working, wave) = if placement.is_waved() {
    (progress / wave_begun, ease(progress, wave_begun, 1.0))
  } else {
    (progress, 0.0)
  }

  Pace { working, wish: ease(working, crossing_reached, 1.0), wave }
}

// A player runs to where their arcs cross, sidles toward the goal, and steps onto the pitch.
pub fn Pace.on_the_way(self, from: Point, placement: Placement) -> Point {
  from
    .mix(placement.crossed.point(), ease(@working, 0.15, crossing_reached))
    .mix(placement.wished.point(), @wish)
    .mix(placement.spot.point(), @wave)
}
