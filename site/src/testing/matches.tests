// Islands that a test runs by itself, and the flights of some known matches.
import ../island/flight { Flight }
import ../island/island { Island, Phase }
import ../memory/recall { Mind }

// A whole flight takes less than this many seconds.
const patience = 90.0

pub fn run_until(edit island: Island, phase: Phase) {
  deadline = island.clock + patience
  while island.phase != phase {
    island.advance()
    expect island.clock < deadline
  }
}

pub fn has_restarted(island: Island) -> Bool {
  island.phase == :playing and island.flight is not none
}

// The page plays the same match for the same seed, so a test can run a twin of its island beside
// it, to know where things should be.
pub fn twin_at(phase: Phase, seed: Int = 7) -> Island {
  var island = Island(seed, 22, Mind { sharpness: 70, wishing: 30 })
  run_until(edit island, phase)
  island
}

pub fn first_flight(seed: Int) -> Flight {
  twin_at(:remembering, seed: seed).flight else panic("the siren has gone")
}

// README.md's example. Nobody is waved, and Sina's mistake matters most to Tavita.
pub fn known_flight() -> Flight { first_flight(11) }

// Malia, whose turn is 9, wishes and then is waved.
pub fn waved_flight() -> Flight { first_flight(15) }

pub const tavita: Size = 2
pub const malia: Size = 10
