fn with_one(kind: Kind, y: F64) -> Airfield {
  Airfield([Figure { kind: :person, at: vec2(0.0, 18.0) }, Figure { kind, at: vec2(90.0, y) }])
}

test "anything that overhangs either edge keeps the plane away" {
  kind = each(Kind.all)
  side = each(-1.0, 1.0)
  var overhung = with_one(kind, side * (14.9 + kind.radius))
  expect not overhung.admit_plane() and overhung.plane is none

  var clear = with_one(kind, side * (15.1 + kind.radius))
  expect clear.admit_plane() and clear.plane == 0.0
}

test "a dog can't run out under the plane, but can once it has gone" {
  var airfield = with_one(:dog, 19.0)
  expect airfield.admit_plane()
  for _ in 0..600 { airfield.walk(1, vec2(90.0, 0.0), 9.0) }
  expect 16.5 < airfield.at(1).y < 17.0

  for _ in 0..61 { airfield.fly_plane(1.0) }
  for _ in 0..600 { airfield.walk(1, vec2(90.0, 0.0), 9.0) }
  expect airfield.at(1) == vec2(90.0, 0.0)
}
