// A finished flight that someone is looking back at.
import ./island/flight { Flight }
import ./island/impression { Impression }

// `id` is the flight's key in the print, since two flights may have one number.
pub type Viewing {
  pub readonly id: Text,
  pub readonly impression: Impression,
  // This is none if its memories weren't kept.
  pub readonly flight: Flight?,
  // How many of its players are back.
  pub readonly placed: Size,
  pub readonly chosen: Size? = none,
}
  // Whoever is chosen played in it.
  claim if @chosen is some(id) { @flight is some(flight) and flight.order.has(id) }
  // Nothing that's done while looking changes the flight that's looked at.
  claim every method {
    identical(@impression, old @impression) and identical(@flight, old @flight)
  }

pub fn Viewing.new(id: Str, take impression: Impression) -> Viewing {
  claim identical(result.impression, impression) and result.placed == impression.gaps.size
  claim identical(result.flight, impression.flight())

  Viewing { id, flight: impression.flight(), placed: impression.gaps.size, impression }
}

// Choosing someone who didn't play leaves nobody chosen.
pub fn Viewing.choose(edit self, id: Int?) {
  @chosen = @flight?.order.first_where(player => id == Int(player))
}
