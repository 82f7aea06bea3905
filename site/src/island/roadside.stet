// The dogs, the bicycles and the people who are only watching.
import vectors { vec2 }
import ../memory/spot { Point }
import ./airfield { Airfield, Figure, has_same_figures }
import ./cast { Crowd, ball, bicycles, dogs, seat_of, villagers }

const puppy = dogs[0]
const wanderer = dogs[1]

// The old dog sleeps on the warm tarmac, and is the last to take any notice of the siren.
pub const old_dog = dogs[2]
pub const napping_place = vec2(-19.5, 12.0)

pub fn figures(seconds: F64) -> List<Figure> {
  [vec2(4.0, 5.0), wanderer_path(seconds), napping_place].map(at => Figure { kind: :dog, at })
    + bicycles.map(id => Figure { kind: :bicycle, at: lap(id, seconds) })
}

pub fn roam(edit airfield: Airfield, seconds: F64) {
  claim has_same_figures(airfield, old airfield) and identical(airfield.plane, old airfield.plane)

  airfield.steer(puppy, airfield.at(ball) + vec2(seconds.cos(), seconds.sin()) * 4.0, 6.0)
  airfield.steer(wanderer, wanderer_path(seconds), 4.0)
  airfield.walk(old_dog, napping_place, 3.0)
  for id in bicycles { airfield.steer(id, lap(id, seconds), 7.0) }
}

pub fn seat_onlookers(edit airfield: Airfield, crowd: Crowd) {
  // This runs at every tick, so it mustn't disturb a player who has been placed.
  claim identical(airfield.plane, old airfield.plane) and has_same_figures(airfield, old airfield)
  claim every id in 0..min(crowd, airfield.figures.size) {
    identical(airfield.figures[id], (old airfield.figures)[id])
  }

  for id in crowd..villagers { airfield.walk(id, seat_of(id), 12.0) }
}

fn wanderer_path(seconds: F64) -> Point {
  vec2((seconds * 0.09 + 1.0).sin() * 28.0, (seconds * 0.5).sin() * 2.5 - 12.0)
}

// The bicycles ride round the pitch, on an oval whose sides are flattened along the runway's edges.
fn lap(id: Size, seconds: F64) -> Point {
  angle = seconds * 0.12 + F64(id) * 2.3
  vec2(angle.cos() * 40.0, (angle.sin() * 4.0).tanh() * 13.6)
}
