// The order of a print's flights, from the one that's underneath to the one on top.
import ./island/flight { FlightNumber }
import ./island/impression { Impression }

// A flight of the print, with the id that it's saved under, since two flights may have one number.
pub data Layer { id: Text, flight: Impression }

// Gives their ids. Flights that share a number go by those.
pub fn in_order(print: Map<Text, Impression>) -> List<Text> {
  claim is_permutation(result, print.keys())
  claim every upper in 0..result.size {
    every lower in 0..upper { print[result[lower]].number <= print[result[upper]].number }
  }

  numbered = print.map((id, flight) => (flight.number, id))
  prove numbered.map(it => it.1) == print.keys()
  numbered.sorted().map(it => it.1)
}

// It's one more than the highest, or 1 on a blank sheet.
pub fn next_number(print: Map<Text, Impression>) -> FlightNumber {
  claim every _, flight in print { flight.number < result }
  claim if print.is_empty() {
    result == 1
  } else {
    any _, flight in print { flight.number + 1 == result }
  }

  (print.map((_, flight) => flight.number).max() else 0) + 1
}

// A flight that's added with that number, or a higher one, doesn't go underneath any other.
pub proof fn goes_on_top(print: Map<Text, Impression>, grown: Map<Text, Impression>, id: Text) {
  require grown.has(id) and grown[id].number >= next_number(print)
  require every other, flight in grown { other == id or print.get(other) == flight }
  claim in_order(grown).last() == id
}
