// The plane's visit. It lands from the left, turns at the far end and takes off the way it came.
import math { pi }
import vectors { vec2 }
import ../memory/spot { Point }

const landing_seconds = 4.6
const turning_seconds = 2.6
const leaving_seconds = 3.8
pub const visit_seconds = landing_seconds + turning_seconds + leaving_seconds

const far_away = -110.0
const touchdown = -26.0
const turning_place = 24.0
const turning_radius = 2.5
const taxi_speed = pi * turning_radius / turning_seconds

pub type Leg = landing | turning | leaving
pub data Pose { leg: Leg, at: Point, heading: F64 }

pub fn pose(seconds: F64) -> Pose {
  turned = (seconds - landing_seconds) / turning_seconds
  if turned < 0.0 {
    x = run_from_turn(landing_seconds - seconds, landing_seconds)
    Pose { leg: :landing, at: vec2(x, turning_radius), heading: 0.0 }
  } else if turned < 1.0 {
    angle = turned * pi
    at = vec2(turning_place, 0.0) + vec2(angle.sin(), angle.cos()) * turning_radius
    Pose { leg: :turning, at, heading: -angle }
  } else {
    x = run_from_turn((turned - 1.0) * turning_seconds, leaving_seconds)
    Pose { leg: :leaving, at: vec2(x, -turning_radius), heading: -pi }
  }
}

// How far along the plane is, `seconds` away from its turn, on a run that takes `whole` seconds.
fn run_from_turn(seconds: F64, whole: F64) -> F64 {
  beyond_taxiing = turning_place - far_away - taxi_speed * whole
  turning_place - taxi_speed * seconds - beyond_taxiing * (seconds / whole).powi(2)
}

pub fn Pose.height(self) -> F64 { max(0.0, touchdown - @at.x) * 0.3 }

test "the plane comes down, turns about and climbs away, without a jump" {
  expect pose(0.0).height() > 20.0 and pose(visit_seconds).height() > 20.0
  expect pose(6.0).leg == :turning and pose(6.0).height() == 0.0
  for step in 0..1100 {
    (before, after) = (pose(F64(step) / 100.0), pose(F64(step + 1) / 100.0))
    expect (after.at - before.at).length() < 0.7 and after.heading.is_near(before.heading, 0.02)
  }
}
