// Plain models that several tests share. They say things a second way, so keep them apart from the
// code that they check.
import ../island/flight { Flight }

// This follows each memory back by recursion.
pub fn leans_on(flight: Flight, turn: Size, other: Size) -> Bool {
  memory = flight.rebuild.web.memories[turn]
  turn == other
    or [memory.first, memory.second].any(
      it => it is :player(next) and leans_on(flight, next, other)
    )
}

// The turns that should be in a player's chain, latest first.
pub fn leaned_on(flight: Flight, turn: Size) -> List<Size> {
  turns = List.filled_by(flight.order.size, other => Size(other))
  turns.reversed().filter(other => leans_on(flight, turn, other))
}
