// The chosen player's chain of memories, drawn on the ground where it happened.
import math { tau }
import ../island/cast { name_of }
import ../island/flight { Flight }
import ../island/island { Island }
import ../memory/anchor { Landmark }
import ../memory/blame { mattered_most }
import ../memory/chain { chain }
import ../memory/spot { Point }
import ../picking { Disc, chain_discs }
import ./colours
import ./figures
import ./memories
import ./pen { Label, Pen, direction }

pub fn draw_chain(pen: Pen, island: Island, flight: Flight, turn: Size) {
  links = chain(flight.rebuild.web, turn)
  for link in reverse links {
    pen.faded(if link == turn { 1.0 } else { 0.3 }, () => draw_link(pen, island, flight, link))
  }

  pen.faded(0.4, () => figures.draw(pen, island))
  for link in links { draw_threads(pen, flight, island.placed, link) }
  discs = chain_discs(island, flight, turn)
  if turn < island.placed { star_who_mattered_most(pen, flight, turn) }
  strays = memories.strays_among(flight, links.filter(link => link < island.placed))
  for stray in strays { memories.draw_wish(pen, stray, 1.0) }
  for disc in reverse discs { figures.draw_player(pen, disc.id, disc.at) }

  // Once play has resumed, a faint line leads to wherever the player has run.
  (then, now) = (discs[0].at, island.airfield.at(discs[0].id))
  if then != now {
    pen.faded(0.4, () => pen.line([then, now], 0.08, pen.ground.plain))
  }

  draw_halo(pen, then)
  for stray in strays { memories.draw_wave(pen, stray, 1.0) }
  write_names(pen, flight, links, discs)
}

// For a player whom no memory has placed yet.
pub fn draw_alone(pen: Pen, island: Island, id: Size) {
  draw_halo(pen, island.airfield.at(id))
  pen.labels([name_player(pen, id, island.airfield.at(id))])
}

pub fn draw_halo(pen: Pen, at: Point) { pen.ring(at, 1.3 * pen.nib, 0.3, pen.ground.plain) }

// The star goes under their disc, and its points show all round.
pub fn star_who_mattered_most(pen: Pen, flight: Flight, turn: Size) {
  centre = flight.rebuild.returned[mattered_most(flight.rebuild, turn) else return].point()
  reaches = [2.5 * pen.nib, 1.6 * pen.nib]
  corners = List.filled_by(17, at => centre + direction(F64(at) * tau / 16.0) * reaches[at % 2])
  pen.shape(corners, colours.lime)
  pen.line(corners, 0.12, colours.night)
}

// Until a player's turn comes, there's only the memory to show.
fn draw_link(pen: Pen, island: Island, flight: Flight, turn: Size) {
  if turn < island.placed {
    memories.draw_working(pen, flight, turn, 1.0)
  } else if turn == island.placed and island.phase == :rebuilding {
    memories.draw_working(pen, flight, turn, island.turn_progress())
  } else {
    memories.draw_memory(pen, flight, turn, 1.0)
  }

  memories.draw_footprint(pen, island, flight, turn)
}

// Bold lines from a player to the two things that they rely on make the chain easy to follow.
pub fn draw_threads(pen: Pen, flight: Flight, placed: Size, turn: Size) {
  spots = if turn < placed { flight.rebuild.returned } else { flight.rebuild.web.stood }
  memory = flight.rebuild.web.memories[turn]
  for (anchor, colour) in [(memory.first, pen.ground.first), (memory.second, pen.ground.second)] {
    pen.line([spots[turn].point(), anchor.among(spots).point()], 0.26, colour)
    pen.dot(anchor.among(spots).point(), 0.45, colour)
  }
}

pub fn write_names(pen: Pen, flight: Flight, links: [Size], discs: [Disc]) {
  players = discs.map(disc => name_player(pen, disc.id, disc.at))
  pen.labels(players + name_landmarks(pen, flight, links, discs))
}

fn name_player(pen: Pen, id: Size, at: Point) -> Label {
  Label { text: name_of(id), at, colour: pen.ground.plain }
}

// A landmark goes unnamed if a player would be in the way.
fn name_landmarks(pen: Pen, flight: Flight, links: [Size], discs: [Disc]) -> List<Label> {
  anchors =
    links.map(link => flight.rebuild.web.memories[link]).flat_map(it => [it.first, it.second])
  Landmark.all
    .filter(it => anchors.has(:landmark(it)))
    .map(it => Label {
      text: it.label.replace("the ", ""),
      at: it.spot().point(),
      colour: pen.ground.landmark,
    })
    .filter(label => discs.all(disc => (disc.at - label.at).length() > 4.5))
}
