// The chosen player's chain of memories, drawn the same way on the island and on the paper.
//
// The two are meant to differ only in these things:
// - What's under the chain, which scene.stet and lookback/flight_picture.stet each draw first.
// - Where a player is shown until they're back, which is in shown_chain.stet.
// - The marks that each adds among the chain's own, by `under_discs` and `over_discs`.
import math { tau }
import ../island/cast { name_of }
import ../memory/anchor { Landmark }
import ../memory/blame { mattered_most }
import ../memory/spot { Point }
import ../shown_chain { ShownChain, ShownLink }
import ./colours
import ./figures
import ./memories
import ./pen { Label, Pen, direction }

// Each thing here has to show over those before it. A stray's steps are in the workings underneath
// too, but are drawn again since the star would hide a wish, and the halo a wave.
pub fn draw_chain(pen: Pen, chain: ShownChain, under_discs: fn(), over_discs: fn()) {
  chosen = chain.chosen()
  back = chain.links.filter(link => link.is_back).map(link => link.turn)
  strays = chain.flight.rebuild.strays_among(back)

  for link in chain.links { draw_threads(pen, chain, link) }
  if chosen.is_back { star_who_mattered_most(pen, chain) }
  under_discs()
  for stray in strays { memories.draw_wish(pen, stray, 1.0) }
  for link in reverse chain.links {
    if link.has_disc { figures.draw_player(pen, link.id, link.at) }
  }

  over_discs()
  if chosen.has_disc { draw_halo(pen, chosen.at) }
  for stray in strays { memories.draw_wave(pen, stray, 1.0) }
  players = chain.links.map(link => name_player(pen, link.id, link.at))
  pen.labels(players + name_landmarks(pen, chain))
}

// For a player whom no memory has placed yet.
pub fn draw_alone(pen: Pen, id: Size, at: Point) {
  draw_halo(pen, at)
  pen.labels([name_player(pen, id, at)])
}

// Bold lines from a player to the two things that they rely on make the chain easy to follow.
fn draw_threads(pen: Pen, chain: ShownChain, link: ShownLink) {
  rebuild = chain.flight.rebuild
  spots = if link.is_back { rebuild.returned } else { rebuild.web.stood }
  memory = rebuild.web.memories[link.turn]
  for (anchor, colour) in [(memory.first, pen.ground.first), (memory.second, pen.ground.second)] {
    pen.line([spots[link.turn].point(), anchor.among(spots).point()], 0.26, colour)
    pen.dot(anchor.among(spots).point(), 0.45, colour)
  }
}

// The star goes under their disc, and its points show all round.
fn star_who_mattered_most(pen: Pen, chain: ShownChain) {
  rebuild = chain.flight.rebuild
  centre = rebuild.returned[mattered_most(rebuild, chain.chosen().turn) else return].point()
  reaches = [2.5 * pen.nib, 1.6 * pen.nib]
  corners = List.filled_by(17, at => centre + direction(F64(at) * tau / 16.0) * reaches[at % 2])
  pen.shape(corners, colours.lime)
  pen.line(corners, 0.12, colours.night)
}

fn draw_halo(pen: Pen, at: Point) { pen.ring(at, 1.3 * pen.nib, 0.3, pen.ground.plain) }

fn name_player(pen: Pen, id: Size, at: Point) -> Label {
  Label { text: name_of(id), at, colour: pen.ground.plain }
}

// A landmark goes unnamed if a player would be in the way.
fn name_landmarks(pen: Pen, chain: ShownChain) -> List<Label> {
  anchors = chain.links
    .map(link => chain.flight.rebuild.web.memories[link.turn])
    .flat_map(it => [it.first, it.second])
  Landmark.all
    .filter(it => anchors.has(:landmark(it)))
    .map(it => Label {
      text: it.label.replace("the ", ""),
      at: it.spot().point(),
      colour: pen.ground.landmark,
    })
    .filter(label => chain.links.all(link => (link.at - label.at).length() > 4.5))
}
