// Flights as the page saves them today.
import json
import ../island/cast { Crowd }
import ../island/flight { Flight }
import ../island/impression { Impression }
import ../island/island { Island }
import ../memory/recall { Mind }
import ./matches { known_flight }

pub fn record_of(flight: Flight, number: Int) -> Text {
  json.encode(Impression { ..Impression(flight), number })
}

pub fn known_record() -> Text { record_of(known_flight(), 1) }

// A flight that can be told from others by how many played.
pub fn record_with_crowd(number: Int, crowd: Crowd) -> Text {
  var island = Island(number, crowd, Mind { sharpness: 50, wishing: 50 })
  island.sound_siren()
  record_of(island.flight else panic("the siren has gone"), number)
}
