import vectors { vec2 }
import ./spot { metres }

const west = Spot { x: 0, y: 0 }
const east = Spot { x: 500, y: 0 }

fn arcs(first: Int, second: Int, is_clockwise: Bool = true) -> Sighting {
  Sighting { to_first: first * first, to_second: second * second, is_clockwise }
}

test "arcs of 3 and 4 metres on a base of 5 cross on the side that's remembered" {
  expect crossing(west, east, arcs(300, 400)) == Spot { x: 180, y: 240 }
  expect crossing(west, east, arcs(300, 400, is_clockwise: false)) == Spot { x: 180, y: -240 }
}

test "arcs that miss each other settle on the first, where it's closest to the second" {
  expect crossing(west, east, arcs(100, 100)) == Spot { x: 100, y: 0 }
  expect crossing(west, east, arcs(100, 900)) == Spot { x: -100, y: 0 }
  expect crossing(west, east, arcs(900, 100)) == Spot { x: 900, y: 0 }
}

test "two cousins on the same spot still give an answer" {
  expect crossing(east, east, arcs(300, 400)) == Spot { x: 800, y: 0 }
}

test "a crossing out at sea stops at the verge" {
  expect crossing(west, east, arcs(3000, 3000, is_clockwise: false)) == Spot { x: 250, y: -1950 }
}

test "a true sighting leads back exactly" (from: Spot, first: Spot, second: Spot) {
  expect first == second or crossing(first, second, sight(from, first, second)) == from
}

test "no point of the first arc is nearer to the second than where the arcs lead" (
  first: Spot,
  second: Spot,
  sighting: Sighting,
) {
  (reach, wanted) = (metres(sighting.to_first), metres(sighting.to_second))
  place = follow_arcs(first, second, sighting)
  missed_by = ((vec2(F64(place.x), F64(place.y)) / 100.0 - second.point()).length() - wanted).abs()
  for step in 0..63 {
    pencil = first.point() + vec2((F64(step) / 10.0).cos(), (F64(step) / 10.0).sin()) * reach
    expect missed_by < ((pencil - second.point()).length() - wanted).abs() + 0.03
  }
}
