// What one flight leaves on the print. It has the places themselves, and not the memories that led
// to them, so an old print looks the same whatever becomes of the rules.
import json { Json }
import ../memory/anchor { Anchor }
import ../memory/recall { Mind }
import ../memory/spot { Spot }
import ./cast { Team, team_of }
import ./flight { Flight }

// Where something was at the siren, and where it was once the match had been rebuilt.
pub data Shift is Json { from: Spot, to: Spot }

// How a player moved, and how the two things that they remembered did.
pub data Gap is Json { team: Team, player: Shift, first: Shift, second: Shift }

pub type FlightNumber = Int where it >= 1

// There's a gap for each player, in the order of their turns.
pub data Impression is Json {
  number: FlightNumber,
  mind: Mind,
  gaps: List<Gap>,
  average_gap: F64,
  strikers_gain: F64,
}

pub fn Impression.new(flight: Flight) -> Impression {
  Impression {
    number: flight.number,
    mind: flight.rebuild.mind,
    gaps: List.filled_by(flight.order.size, turn => gap_of(flight, turn)),
    average_gap: flight.average_gap(),
    strikers_gain: flight.strikers_gain(),
  }
}

fn gap_of(flight: Flight, turn: Size) -> Gap {
  memory = flight.rebuild.web.memories[turn]
  Gap {
    team: team_of(flight.order[turn]),
    player: shift_of(flight, :player(turn)),
    first: shift_of(flight, memory.first),
    second: shift_of(flight, memory.second),
  }
}

fn shift_of(flight: Flight, thing: Anchor) -> Shift {
  Shift { from: thing.among(flight.rebuild.web.stood), to: thing.among(flight.rebuild.returned) }
}
