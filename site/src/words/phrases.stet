// The phrases that captions, chains and statistics all share.
import ../island/cast { name_of }
import ../island/flight { Flight }
import ../memory/anchor { Anchor }

pub fn anchor_name(flight: Flight, anchor: Anchor) -> Text {
  match anchor {
    :landmark(landmark) => landmark.label
    :player(turn) => name_of(flight.order[turn])
  }
}

// Short lengths are in centimetres, so that a small error isn't rounded away.
pub fn length(metres: F64) -> Text {
  if metres < 0.995 { "{(metres * 100.0).to_fixed(0)} cm" } else { "{metres.to_fixed(1)} m" }
}

expect [0.01, 0.99, 0.996, 12.34].map(it => length(it)) == ["1 cm", "99 cm", "1.0 m", "12.3 m"]
