// A finished flight that someone is looking back at: how far it's replayed, and who's chosen in it.
import ../island/flight { Flight }
import ../island/impression { Impression }
import ../island/pace { seconds_for_turn }

// `id` is the flight's key in the print, since two flights may have one number.
pub type OpenFlight {
  pub readonly id: Text,
  pub readonly impression: Impression,
  // This is none if its memories weren't kept.
  pub readonly flight: Flight?,
  // How many of its players are back, and how much of the next one's turn is done, from 0 to 1.
  pub readonly placed: Size,
  pub readonly progress: F64 = 0.0,
  pub readonly is_replaying: Bool = false,
  pub readonly chosen: Size? = none,
}
  claim @placed <= @impression.gaps.size
  // Whoever is chosen played in it.
  claim if @chosen is some(id) { @flight is some(flight) and flight.order.has(id) }
  // Nothing that's done while looking changes the flight that's looked at.
  claim every method {
    identical(@impression, old @impression) and identical(@flight, old @flight)
  }

pub fn OpenFlight.new(id: Str, take impression: Impression) -> OpenFlight {
  claim identical(result.impression, impression) and result.placed == impression.gaps.size
  claim identical(result.flight, impression.flight())

  OpenFlight { id, flight: impression.flight(), placed: impression.gaps.size, impression }
}

// Choosing someone who didn't play leaves nobody chosen.
pub fn OpenFlight.choose(edit self, id: Int?) {
  @chosen = @flight?.order.first_where(player => id == Int(player))
}

pub fn OpenFlight.players(self) -> Size { @impression.gaps.size }

pub fn OpenFlight.is_rebuilt(self) -> Bool { @placed == @players() }

pub fn OpenFlight.slide_to(edit self, placed: Size) {
  require placed <= @players()

  (@placed, @progress, @is_replaying) = (placed, 0.0, false)
}

pub fn OpenFlight.replay(edit self) {
  @slide_to(0)
  @pause_or_resume()
}

pub fn OpenFlight.pause_or_resume(edit self) {
  @is_replaying = not @is_replaying and not @is_rebuilt()
}

// Time that's left over from one turn isn't carried into the next, so a slow screen skips nobody.
pub fn OpenFlight.advance(edit self, seconds: F64) {
  if not @is_replaying { return }
  @progress += seconds / seconds_for_turn(@placed, @players())
  if @progress >= 1.0 {
    @slide_to(@placed + 1)
    @is_replaying = not @is_rebuilt()
  }
}
