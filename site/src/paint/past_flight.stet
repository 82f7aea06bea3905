// One flight of the print, alone on the paper.
import ../easing { ease }
import ../island/pace { Pace, crossing_reached }
import ../memory/spot { Point }
import ../shown_chain { ShownChain }
import ../viewing { Viewing }
import ./camera { Camera }
import ./colours
import ./figures
import ./ink
import ./memories
import ./pen { Pen }
import ./spotlight

// A disc can be read on a phone, and doesn't swell to hide its gap as the paper is enlarged.
pub fn pen_for(camera: Camera) -> Pen {
  Pen { camera, nib: camera.scale.clamp(7.5, 12.0) / camera.scale, ground: :print }
}

// The least and the greatest corner of a box that holds the chosen chain's lines, at every step.
pub fn chain_bounds(viewing: Viewing) -> (Point, Point)? {
  chain = try ShownChain.on_paper(viewing)
  turns = chain.links.map(link => link.turn)
  var points = turns
    .map(turn => viewing.impression.gaps[turn])
    .flat_map(gap => [gap.player, gap.first, gap.second])
    .flat_map(shift => [shift.from.point(), shift.to.point()])
  for stray in chain.flight.rebuild.strays_among(turns) {
    points += [stray.crossed.point(), stray.wished.point()]
  }

  var least = points[0], greatest = points[0]
  for point in points { (least, greatest) = (least.min(point), greatest.max(point)) }
  (least, greatest)
}

pub fn draw(pen: Pen, viewing: Viewing) {
  ink.draw_paper(pen)
  ink.draw_gaps(pen, viewing.impression, F64(viewing.placed) + ease(viewing.progress, 0.6, 1.0))
  draw_last_step(pen, viewing)
  for turn in 0..viewing.impression.gaps.size { draw_footprint(pen, viewing, turn) }
  for turn in 0..viewing.placed { draw_disc(pen, viewing, turn) }
  if ShownChain.on_paper(viewing) is some(chain) { draw_chosen(pen, viewing, chain) }
  draw_turn_under_way(pen, viewing)
}

// That's the web of memories, or the latest player's arcs. They fade as the next turn begins.
fn draw_last_step(pen: Pen, viewing: Viewing) {
  flight = viewing.flight else return
  if viewing.is_rebuilt() { return }
  pen.faded(1.0 - ease(viewing.progress, 0.0, 0.4), () => {
    if viewing.placed == 0 {
      pen.faded(0.6, () => memories.draw_web(pen, flight, 1.0))
    } else {
      memories.draw_working(pen, flight, viewing.placed - 1, 1.0)
    }
  })
}

// The disc appears where the arcs cross, and takes any steps from there.
fn draw_turn_under_way(pen: Pen, viewing: Viewing) {
  flight = viewing.flight else return
  (turn, progress) = (viewing.placed, viewing.progress)
  if progress == 0.0 { return }
  memories.draw_working(pen, flight, turn, progress)
  placement = flight.rebuild.placement(turn)
  pace = Pace(placement, progress)
  at = pace.on_the_way(placement.crossed.point(), placement)
  pen.faded(ease(pace.working, 0.6, crossing_reached), () => {
    figures.draw_player(pen, flight.order[turn], at)
  })
}

// A thin coat of paper over the rest keeps the chain easy to follow. The chosen player's ink, the
// workings of those who are back and the links' rings are drawn again over that.
fn draw_chosen(pen: Pen, viewing: Viewing, chain: ShownChain) {
  chosen = chain.chosen()
  pen.faded(0.68, () => ink.draw_paper(pen))
  if chosen.is_back {
    pen.faded(0.5, () => ink.draw_turn(pen, viewing.impression, chosen.turn))
  }

  for link in reverse chain.links {
    opacity = if link.turn == chosen.turn { 0.6 } else { 0.15 }
    if link.is_back {
      pen.faded(opacity, () => memories.draw_working(pen, chain.flight, link.turn, 1.0))
    }
  }

  spotlight.draw_chain(
    pen,
    chain,
    under_discs: () => {
      for link in chain.links { draw_footprint(pen, viewing, link.turn) }
      draw_chosen_footprint(pen, viewing, chosen.turn)
    },
    over_discs: () => {},
  )
}

// The ring is wider than a disc, so that it shows however near the player came.
fn draw_footprint(pen: Pen, viewing: Viewing, turn: Size) {
  pen.ring(viewing.impression.gaps[turn].player.from.point(), 1.15 * pen.nib, 0.1, colours.graphite)
}

// The chosen player's ring is bold, in their team's colour, and dots lead from it to their disc.
fn draw_chosen_footprint(pen: Pen, viewing: Viewing, turn: Size) {
  gap = viewing.impression.gaps[turn]
  (stood, shirt) = (gap.player.from.point(), colours.shirt(gap.team))

  // It's wider than the halo, which would hide it when the gap is small.
  pen.ring(stood, 1.6 * pen.nib, 0.6, colours.night)
  pen.ring(stood, 1.6 * pen.nib, 0.34, shirt)
  if turn < viewing.placed { pen.dotted_line(stood, gap.player.to.point(), colours.night) }
}

// An old flight has each player's team, but not who they were.
fn draw_disc(pen: Pen, viewing: Viewing, turn: Size) {
  gap = viewing.impression.gaps[turn]
  match viewing.flight {
    some(flight) => figures.draw_player(pen, flight.order[turn], gap.player.to.point())
    none => figures.draw_shirt(pen, gap.team, gap.player.to.point())
  }
}
