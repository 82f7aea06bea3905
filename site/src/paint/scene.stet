// The picture has two layers: a backdrop that seldom changes, and the action over it.
import ../island/island { Island, seconds_remembering }
import ../easing { ease }
import ../island/flight { Flight }
import ../island/impression { Impression }
import ../island/plane
import ../layers { Layer }
import ../memory/spot { Point }
import ../shown_chain { ShownChain, ShownLink }
import ./aircraft
import ./figures
import ./ink
import ./memories
import ./pen { Pen }
import ./scenery
import ./spotlight

// Older ink has worn off the ground, though the print still has it.
const flights_on_ground = 40

pub fn draw_backdrop(pen: Pen, print: [Layer]) {
  scenery.draw_stripes(pen)
  ink.draw_dry(pen, print[max(0, print.size - flights_on_ground)..])

  // A thin coat of ground over the old ink keeps the match easy to follow.
  if not print.is_empty() { pen.faded(0.85, () => scenery.draw_stripes(pen)) }
  scenery.draw_village(pen)
  scenery.draw_landmarks(pen)
}

pub fn draw_action(pen: Pen, island: Island, chosen: Size?) {
  scenery.draw_surf(pen, island.clock)
  if ShownChain.on_island(island, chosen) is some(chain) {
    draw_chosen(pen, island, chain)
  } else {
    draw_everyone(pen, island)
    if chosen is some(id) { spotlight.draw_alone(pen, id, island.airfield.at(id)) }
  }

  if island.phase == :scattering { aircraft.draw_circling(pen, island.seconds) }
  if island.airfield.plane is some(seconds) {
    aircraft.draw(pen, plane.pose(seconds), island.clock)
  }
}

// The rest of the match goes on, faintly, between the links' workings and the chain.
fn draw_chosen(pen: Pen, island: Island, chain: ShownChain) {
  chosen = chain.chosen()
  for link in reverse chain.links {
    opacity = if link.turn == chosen.turn { 1.0 } else { 0.3 }
    pen.faded(opacity, () => draw_link(pen, island, chain.flight, link))
  }

  pen.faded(0.4, () => figures.draw(pen, island))
  spotlight.draw_chain(pen, chain, under_discs: () => {}, over_discs: () => {
    draw_trail(pen, chosen.at, island.airfield.at(chosen.id))
  })
}

// Until a player's turn comes, there's only the memory to show.
fn draw_link(pen: Pen, island: Island, flight: Flight, link: ShownLink) {
  if link.is_back {
    memories.draw_working(pen, flight, link.turn, 1.0)
  } else if link.turn == island.placed and island.phase == :rebuilding {
    memories.draw_working(pen, flight, link.turn, island.turn_progress())
  } else {
    memories.draw_memory(pen, flight, link.turn, 1.0)
  }

  memories.draw_footprint(pen, island, flight, link.turn)
}

// Once play has resumed, a faint line leads to wherever the chosen player has run.
fn draw_trail(pen: Pen, then: Point, now: Point) {
  if then != now {
    pen.faded(0.4, () => pen.line([then, now], 0.08, pen.ground.plain))
  }
}

fn draw_everyone(pen: Pen, island: Island) {
  if island.flight is some(flight) {
    draw_fresh_ink(pen, island, Impression(flight))
    draw_memories(pen, island, flight)
  }

  figures.draw(pen, island)
}

fn draw_fresh_ink(pen: Pen, island: Island, flight: Impression) {
  match island.phase {
    :rebuilding => ink.draw_gaps(pen, flight, F64(island.placed - 1) + island.turn_progress())
    :admiring => ink.draw_gaps(pen, flight, F64(island.placed - 1) + island.seconds)
    :playing => pen.faded(1.0 - ease(island.seconds, 0.0, 2.0), () => ink.draw_flight(pen, flight))
    :remembering | :scattering | :waiting | :returning => {}
  }
}

fn draw_memories(pen: Pen, island: Island, flight: Flight) {
  seconds = island.seconds
  match island.phase {
    :playing => return
    :remembering => memories.draw_web(pen, flight, seconds / (0.6 * seconds_remembering))
    :scattering =>
      pen.faded(1.0 - ease(seconds, 0.0, 2.0), () => memories.draw_web(pen, flight, 1.0))
    :waiting | :returning => {}
    :rebuilding => memories.draw_workings(pen, flight, F64(island.placed) + island.turn_progress())
    :admiring => pen.faded(1.0 - ease(seconds, 1.0, 3.0), () => {
      memories.draw_workings(pen, flight, F64(island.placed) + seconds)
    })
  }

  for turn in 0..flight.order.size { memories.draw_footprint(pen, island, flight, turn) }
}
