// What one flight leaves on the print. Its ink is drawn from the places themselves, so an old print
// looks the same whatever becomes of the rules. The memories that led to them are for looking back.
import json { Json }
import ../memory/anchor { Anchor }
import ../memory/chain { nobody_else_matters }
import ../memory/rebuild { Rebuild }
import ../memory/recall { Mind, Quirk, Strays }
import ../memory/spot { Spot }
import ../memory/web { Web, anchors_are_enough }
import ./cast { Team, team_of, villagers }
import ./flight { Flight, FlightNumber }

// Where something was at the siren, and where it was once the match had been rebuilt.
pub data Shift is Json { from: Spot, to: Spot }

// How a player moved, and how the two things that they remembered did.
pub data Gap is Json { team: Team, player: Shift, first: Shift, second: Shift }

// Who took a turn, the two things that they remembered, and how they were inclined to go wrong.
pub data Recollection is Json { id: Size, first: Anchor, second: Anchor, quirk: Quirk }

// There's a gap for each player, in the order of their turns.
pub data Impression is Json {
  number: FlightNumber,
  mind: Mind,
  gaps: List<Gap>,
  average_gap: F64,
  strikers_gain: F64,
  // These are in the same order. A flight that was saved before they were kept has none.
  memories: List<Recollection>? = none,
  // A flight that was saved before there were waves is still worked out without them.
  strays: Strays = :left,
}

pub fn Impression.new(flight: Flight) -> Impression {
  require flight.order.size == flight.rebuild.size()
  claim is_record_of(result, flight)

  Impression {
    number: flight.number,
    mind: flight.rebuild.mind,
    gaps: List.filled_by(flight.order.size, turn => gap_of(flight, turn)),
    average_gap: flight.average_gap(),
    strikers_gain: flight.strikers_gain(),
    memories: List.filled_by(flight.order.size, turn => recollection_of(flight, turn)),
    strays: flight.rebuild.strays,
  }
}

// The flight that left this, unless its memories weren't kept or don't lead to these places.
pub fn Impression.flight(self) -> Flight? {
  // No chain is ever told that disagrees with the ink, whatever was saved.
  claim if result is some(flight) {
    flight.rebuild.web.stood == @gaps.map(gap => gap.player.from)
      and flight.rebuild.returned == @gaps.map(gap => gap.player.to)
      and flight.order.size == @gaps.size
  }

  memories = try @memories
  if memories.size != @gaps.size or memories.any(it => it.id >= villagers) { return none }
  anchors = memories.map(it => (it.first, it.second))
  web = try Web.with_anchors(@gaps.map(gap => gap.player.from), anchors)
  rebuild = Rebuild(web, memories.map(it => it.quirk), @mind, strays: @strays)
  if rebuild.returned != @gaps.map(gap => gap.player.to) { return none }

  // The print doesn't show the ball, so it goes with the player who was nearest to it.
  ball = (try @gaps.first()).player.from.point()
  Flight { number: @number, order: memories.map(it => it.id), rebuild, ball }
}

pub spec fn is_record_of(impression: Impression, flight: Flight) -> Bool {
  rebuild = flight.rebuild
  impression.number == flight.number
    and impression.mind == rebuild.mind
    and impression.strays == rebuild.strays
    and impression.gaps.map(gap => gap.player.from) == rebuild.web.stood
    and impression.gaps.map(gap => gap.player.to) == rebuild.returned
    and impression.memories is some(kept)
    and kept.map(it => it.id) == flight.order
    and kept.map(it => (it.first, it.second))
      == rebuild.web.memories.map(it => (it.first, it.second))
    and kept.map(it => it.quirk) == rebuild.quirks
}

// A flight opens with the very players, memories, slips, settings and places that it ended with.
pub proof fn opens_as_it_was(impression: Impression, flight: Flight) {
  require is_record_of(impression, flight), flight.order.size > 0
  require every id in flight.order { id < villagers }

  claim impression.flight() is some(opened)
    and opened.number == flight.number
    and opened.order == flight.order
    and opened.rebuild == flight.rebuild

  rebuild = flight.rebuild
  anchors_are_enough(rebuild.web)
  again = Rebuild(rebuild.web, rebuild.quirks, rebuild.mind, strays: rebuild.strays)
  prove every turn in 0..again.size() { again.returned[turn] == rebuild.returned[turn] } by {
    nobody_else_matters(again, rebuild, turn)
  }
}

fn recollection_of(flight: Flight, turn: Size) -> Recollection {
  (memory, quirk) = (flight.rebuild.web.memories[turn], flight.rebuild.quirks[turn])
  Recollection { id: flight.order[turn], first: memory.first, second: memory.second, quirk }
}

fn gap_of(flight: Flight, turn: Size) -> Gap {
  memory = flight.rebuild.web.memories[turn]
  Gap {
    team: team_of(flight.order[turn]),
    player: shift_of(flight, :player(turn)),
    first: shift_of(flight, memory.first),
    second: shift_of(flight, memory.second),
  }
}

fn shift_of(flight: Flight, thing: Anchor) -> Shift {
  Shift { from: thing.among(flight.rebuild.web.stood), to: thing.among(flight.rebuild.returned) }
}
