// Which player, or whose ink, a click is meant for.
import ./island/island { Island }
import ./layers { Layer }
import ./lookback/open_flight { OpenFlight }
import ./memory/spot { Point }
import ./paint/streak { Streak }
import ./shown_chain { ShownChain }

data Disc { id: Size, at: Point }

// The player whose disc is nearest, if there's one within `reach` metres.
pub fn player_near(island: Island, chosen: Size?, point: Point, reach: F64) -> Size? {
  var discs = List.filled_by(island.crowd, id => Disc { id, at: island.airfield.at(id) })
  if ShownChain.on_island(island, chosen) is some(chain) {
    discs += chain.links.map(link => Disc { id: link.id, at: link.at })
  }

  nearest_of(discs, point, reach)
}

// In a flight that's open, only those who are back have a disc.
pub fn player_on_paper(opened: OpenFlight, point: Point, reach: F64) -> Size? {
  flight = try opened.flight
  discs = List.filled_by(opened.placed, turn => {
    Disc { id: flight.order[turn], at: flight.rebuild.returned[turn].point() }
  })

  nearest_of(discs, point, reach)
}

fn nearest_of(discs: [Disc], point: Point, reach: F64) -> Size? {
  nearest = try discs.min_by(disc => (disc.at - point).length())
  if (nearest.at - point).length() <= reach { nearest.id } else { none }
}

// Someone who has left the match can be chosen until the next siren, since chains still name them.
pub fn choosable_players(island: Island) -> Int {
  max(island.crowd, island.flight?.order.size else 0)
}

// The id of the flight whose ink is on top here, and the turn that left it.
pub fn ink_at(print: [Layer], point: Point) -> (Text, Size)? {
  for layer in reverse print {
    gaps = layer.flight.gaps
    turn = gaps.find_last_where(gap => Streak.of(gap, 1.0) is some(it) and it.covers(point))
    return (layer.id, turn else continue)
  }

  none
}
