import ./helpers { small_flight }
import ./memory/rebuild { Rebuild }

test "a link tells the true distances, the recalled ones and the gap" {
  expect links(small_flight(), 2, 3) == [
    Link {
      id: 3,
      outcome: "3.5 m out",
      first: "10.0 m from the first stripe, recalls 7.5 m",
      second: "10.0 m from the second stripe, recalls 7.5 m",
    },
  ]
}

test "a link owns up to a wish" {
  expect links(small_flight(), 1, 4)[0].notes == ["Wished 3.0 m toward the goal"]
}

test "nothing is given away before a player's turn" {
  link = links(small_flight(), 1, 3)[0]
  expect (link.outcome, link.first) == ("not back yet", "10.0 m from the first stripe")
}

test "a link says so when its arcs are too short to meet" {
  var flight = small_flight(), quirks = small_flight().rebuild.quirks
  (quirks[1].first_slip, quirks[1].second_slip) = (-500, -400)
  flight.rebuild = Rebuild(flight.rebuild.web, quirks, flight.rebuild.mind)
  link = links(flight, 2, 3)[0]
  expect link.first.ends_with("recalls 5.0 m") and link.second.ends_with("recalls 6.0 m")
  expect link.notes == ["Found no place on both arcs, and made do"]
}

expect links(small_flight(), 2, 9) == []
