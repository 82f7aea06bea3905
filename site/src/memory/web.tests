test "someone alone remembers two landmarks nearby" {
  memory = Web([Spot { x: 0, y: 600 }]).memories[0]
  expect (memory.first, memory.second) == (:landmark(:third_stripe), :landmark(:fourth_stripe))
  expect memory.sighting == Sighting { to_first: 720_000, to_second: 720_000, is_clockwise: true }
}

test "the next player remembers a cousin and a painted stripe" {
  memory = Web([Spot { x: 0, y: 600 }, Spot { x: 600, y: 600 }]).memories[1]
  expect (memory.first, memory.second) == (:player(0), :landmark(:fourth_stripe))
}

test "a pile of players on one stripe still each remember two different places" {
  web = Web(List.filled(4, Landmark.third_stripe.spot()))
  expect web.memories.all(it => it.first.among(web.stood) != it.second.among(web.stood))
}
