// What the print and its flights are called, on the page and in a saved picture.
import ../island/flight { FlightNumber }
import ../island/island { Island }

// The flight under way counts from its first drop of ink.
pub fn of_print(dry_flights: Size, island: Island) -> Text {
  flights = if island.wet_turns() > 0 { dry_flights + 1 } else { dry_flights }
  if flights == 0 { "Blank until a plane has been" } else { flights.with_noun("flight") }
}

pub fn of_flight(number: FlightNumber) -> Text { "Flight {number}" }

pub fn signature(title: Str) -> Text { "Where We Were Standing  ·  Funafuti  ·  {title}" }
