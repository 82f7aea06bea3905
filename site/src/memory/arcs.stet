// What the compasses do with distances that are wrong, where rounding can't be avoided.
part of compass

spec fn way_to(place: Place, from: Spot) -> Step {
  Step { x: place.x - from.x, y: place.y - from.y }
}

spec fn line_between(first: Spot, second: Spot) -> Step {
  Step { x: second.x - first.x, y: second.y - first.y }
}

// To within 3 cm.
pub spec fn is_on_arc(place: Place, centre: Spot, radius: Squared) -> Bool {
  way_to(place, centre).is_about(radius.isqrt())
}

// The two radii and the distance between the centres make a triangle, though perhaps a flat one.
// This is |r - s| <= d <= r + s, squared twice to be rid of the roots.
pub spec fn do_arcs_meet(first: Spot, second: Spot, sighting: Sighting) -> Bool {
  excess = line_between(first, second).squared() - sighting.to_first - sighting.to_second
  excess * excess <= 4 * sighting.to_first * sighting.to_second
}

// The arcs always lead to a place on the first, which is on the second too if they meet.
pub proof fn lands_on_the_arcs(first: Spot, second: Spot, sighting: Sighting) {
  spec place = follow_arcs(first, second, sighting)
  claim is_on_arc(place, first, sighting.to_first)
  claim if do_arcs_meet(first, second, sighting) { is_on_arc(place, second, sighting.to_second) }

  if first == second { return }
  line = line_between(first, second)
  offset = solve(first.squared_distance(second), sighting)
  prove line.squared() > 0
  solves_nearly(first.squared_distance(second), sighting)
  paces_nearly(first, second, offset)
  from_first = Step { x: offset.along, y: offset.across }
  stays_near(line, from_first, way_to(place, first), sighting.to_first, sighting.to_first.isqrt())
  if do_arcs_meet(first, second, sighting) {
    prove offset.along == sighting.to_first - sighting.to_second + line.squared()
    from_second = Step { x: offset.along - 2 * line.squared(), y: offset.across }
    squared = sighting.to_second
    stays_near(line, from_second, way_to(place, second), squared, squared.isqrt())
  }
}

// Of the two crossings it's the one that's remembered, and arcs that miss lead to a place in line
// with their centres. That's toward the second, unless its arc goes right round the first.
pub proof fn lands_on_the_right_side(first: Spot, second: Spot, sighting: Sighting) {
  spec line = line_between(first, second)
  spec way = way_to(follow_arcs(first, second, sighting), first)

  // These are multiplied by the line's length, so `slack` stands for less than 1.5 cm.
  spec ahead = line.x * way.x + line.y * way.y
  spec aside = line.x * way.y - line.y * way.x
  spec slack = line.x.abs() + line.y.abs()
  spec is_encircled = sighting.to_second > sighting.to_first + line.squared()

  claim if sighting.is_clockwise { aside >= -slack } else { aside <= slack }
  claim if not do_arcs_meet(first, second, sighting) {
    aside.abs() <= slack and if is_encircled { ahead <= slack } else { ahead >= -slack }
  }

  if first == second { return }
  offset = solve(first.squared_distance(second), sighting)
  prove line.squared() > 0
  paces_nearly(first, second, offset)
  keeps_its_sides(line, Step { x: offset.along, y: offset.across }, way)
}

proof fn solves_nearly(base: Squared, sighting: Sighting) {
  spec offset = solve(base, sighting)
  claim is_rooted(Step { x: offset.along, y: offset.across }, 4 * base * sighting.to_first)
}

proof fn paces_nearly(first: Spot, second: Spot, offset: Offset) {
  require first.squared_distance(second) > 0

  spec paced = way_to(pace_out(first, second, offset), first)
  claim is_paced(line_between(first, second), Step { x: offset.along, y: offset.across }, paced)
}
