// A finished flight that someone is looking back at.
import ./island/flight { Flight }
import ./island/impression { Impression }

// `id` is the flight's key in the print, since two flights may have one number.
pub type Viewing {
  pub readonly id: Text,
  pub readonly impression: Impression,
  // This is none if its memories weren't kept.
  pub readonly flight: Flight?,
}

pub fn Viewing.new(id: Str, take impression: Impression) -> Viewing {
  Viewing { id, flight: impression.flight(), impression }
}
