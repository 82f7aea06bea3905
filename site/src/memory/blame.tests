import ../island/cast { name_of }
import ../testing/by_hand { steady, two_cousins }
import ../testing/matches { known_flight }
import ./recall { Mind, Strays, perfect, place }
import ./spot { Spot, metres }
import ./web { Web }

const wildest = Mind { sharpness: 0, wishing: 100 }

test "the blame goes to whoever wished, and not to the cousin who trusted them" {
  rebuild = two_cousins(Quirk { ..steady, eagerness: 10 }, steady, wildest)
  expect squared_move(rebuild, 0, 0) == 300 * 300
  expect squared_move(rebuild, 1, 0) == rebuild.returned[1].squared_distance(rebuild.web.stood[1])
  expect squared_move(rebuild, 1, 1) == 0 and mattered_most(rebuild, 1) == 0
}

test "errors can cancel, so a player who is exactly right may still have been moved" {
  // The second wishes themselves all the way to where they really stood.
  homing = Quirk { ..steady, goal: Spot { x: 600, y: 450 }, eagerness: 100 }
  rebuild = two_cousins(Quirk { ..steady, eagerness: 10 }, homing, wildest)
  expect rebuild.gap(1) == 0.0 and mattered_most(rebuild, 1) == 1
}

test "a tie goes to whoever went back first" {
  // The second wishes away half of the error that they inherit, so each accounts for half of it.
  homing = Quirk { ..steady, goal: Spot { x: 600, y: 450 }, eagerness: 50 }
  ties = List
    .filled_by(20, at => two_cousins(Quirk { ..steady, eagerness: at + 1 }, homing, wildest))
    .filter(it => squared_move(it, 1, 0) == squared_move(it, 1, 1) and it.gap(1) > 0.0)
  expect not ties.is_empty() and ties.all(it => mattered_most(it, 1) == 0)
}

expect mattered_most(two_cousins(steady, steady, wildest), 1) is none

// A plain model, in which one player keeps their quirk but has a perfect mind.
fn places_if_perfect(rebuild: Rebuild, link: Size) -> List<Spot> {
  var spots = List<Spot>()
  for turn, memory in rebuild.web.memories {
    mind = if turn == link { perfect } else { rebuild.mind }
    spots.push(place(memory, rebuild.quirks[turn], mind, rebuild.strays, spots).spot)
  }

  spots
}

test "a move is the difference that one perfect mind would make" (
  crowd: List<(Spot, Quirk)>,
  mind: Mind,
  strays: Strays,
) {
  rebuild = Rebuild(Web(crowd.map(it => it.0)), crowd.map(it => it.1), mind, strays: strays)
  for link in 0..crowd.size {
    spots = places_if_perfect(rebuild, link)
    for turn in [link, crowd.size / 2, crowd.size - 1] {
      expect squared_move(rebuild, turn, link)
        == spots[turn].squared_distance(rebuild.returned[turn])
    }
  }
}

// Each place is in whole centimetres, and that rounding is passed down a chain.
test "in match 11, the moves are within 5 cm of their known lengths" {
  flight = known_flight()
  names = flight.order.map(id => name_of(id))
  for (player, link, given) in [
    ("Malia", "Malia", 1.33), ("Malia", "Kelese", 1.08), ("Tavita", "Petoa", 1.37),
    ("Tavita", "Sina", 1.67), ("Tavita", "Lagi", 0.06), ("Losa", "Okilani", 1.55),
  ] {
    turns = [player, link].filter_map(name => names.find(name))
    expect metres(squared_move(flight.rebuild, turns[0], turns[1])).is_near(given, 0.05)
  }
}
