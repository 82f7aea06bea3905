// Where the links of the chosen player's chain are shown, both to draw them and to click on them.
import ./island/flight { Flight }
import ./island/island { Island }
import ./lookback/open_flight { OpenFlight }
import ./memory/chain { chain }
import ./memory/spot { Point }

// `at` is where the player's name goes, and their disc if they have one.
pub data ShownLink { turn: Size, id: Size, at: Point, is_back: Bool, has_disc: Bool }

// The links are latest first.
pub data ShownChain { flight: read Flight, links: List<ShownLink> }

// A player who isn't back yet has a disc wherever they are now, such as on the verge.
pub fn ShownChain.on_island(island: Island, chosen: Size?) -> ShownChain? {
  flight = try island.flight
  lay_out(flight, island.placed, chosen, turn => island.airfield.at(flight.order[turn]))
}

// A player who isn't back yet has no disc, and is named where they stood.
pub fn ShownChain.on_paper(opened: OpenFlight) -> ShownChain? {
  lay_out(try opened.flight, opened.placed, opened.chosen, _ => none)
}

// Those who are back are shown where their memories placed them, even once play has moved on.
// There's no chain if nobody is chosen, or if they didn't play in this flight.
fn lay_out(
  flight: Flight,
  placed: Size,
  chosen: Size?,
  waiting_disc: fn(Size) -> Point?,
) -> ShownChain? {
  rebuild = flight.rebuild
  links = chain(rebuild.web, try flight.order.find(try chosen)).map(turn => {
    is_back = turn < placed
    disc = if is_back { some(rebuild.returned[turn].point()) } else { waiting_disc(turn) }
    at = disc else rebuild.web.stood[turn].point()
    ShownLink { turn, id: flight.order[turn], at, is_back, has_disc: disc is not none }
  })

  ShownChain { flight, links }
}

// The chosen player's own link.
pub fn ShownChain.chosen(self) -> ShownLink { @links[0] }
