// The chosen player's chain of memories, drawn on the ground where it happened.
import ../island/cast { name_of }
import ../island/flight { Flight }
import ../island/island { Island }
import ../memory/chain { chain }
import ../memory/spot { Point }
import ../picking { chain_discs }
import ./colours
import ./figures
import ./memories
import ./pen { Pen }

pub fn draw_chain(pen: Pen, island: Island, flight: Flight, turn: Size) {
  links = chain(flight.rebuild.web, turn)
  for link in reverse links {
    pen.faded(if link == turn { 1.0 } else { 0.65 }, () => draw_link(pen, island, flight, link))
  }

  pen.faded(0.4, () => figures.draw(pen, island))
  for link in links { name_landmarks(pen, flight, link) }
  discs = chain_discs(island, flight, turn)
  for disc in reverse discs { figures.draw_player(pen, disc.id, disc.at) }
  for disc in reverse discs { pen.label(name_of(disc.id), disc.at, "white") }

  // Once play has resumed, a thread leads to wherever the player has run.
  (then, now) = (discs[0].at, island.airfield.at(discs[0].id))
  if then != now { pen.faded(0.4, () => pen.line([then, now], 0.08, "white")) }
  draw_halo(pen, then)
}

// For a player whom no memory has placed yet.
pub fn draw_alone(pen: Pen, island: Island, id: Size) {
  draw_halo(pen, island.airfield.at(id))
  pen.label(name_of(id), island.airfield.at(id), "white")
}

fn draw_halo(pen: Pen, at: Point) { pen.ring(at, 1.3, 0.3, "white") }

// Until a player's turn comes, there's only the memory to show.
fn draw_link(pen: Pen, island: Island, flight: Flight, turn: Size) {
  if turn < island.placed {
    memories.draw_working(pen, flight, turn, 1.0)
  } else if turn == island.placed and island.phase == :rebuilding {
    memories.draw_working(pen, flight, turn, island.turn_progress())
  } else {
    memories.draw_memory(pen, flight, turn, 1.0)
  }

  memories.draw_footprint(pen, flight, turn)
}

fn name_landmarks(pen: Pen, flight: Flight, turn: Size) {
  memory = flight.rebuild.web.memories[turn]
  for anchor in [memory.first, memory.second] {
    if anchor is :landmark(it) {
      pen.label(it.label.replace("the ", ""), it.spot().point(), colours.shallows)
    }
  }
}
