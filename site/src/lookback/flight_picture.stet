// The picture of an open flight, which is alone on the paper.
import ../easing { ease }
import ../island/pace { Pace, crossing_reached }
import ../memory/spot { Point }
import ../paint/camera { Camera }
import ../paint/colours
import ../paint/figures
import ../paint/ink
import ../paint/memories
import ../paint/pen { Pen }
import ../paint/spotlight
import ../shown_chain { ShownChain }
import ./open_flight { OpenFlight }

// A disc can be read on a phone, and doesn't swell to hide its gap as the paper is enlarged.
pub fn pen_for(camera: Camera) -> Pen {
  Pen { camera, nib: camera.scale.clamp(7.5, 12.0) / camera.scale, ground: :print }
}

// The least and the greatest corner of a box that holds the chosen chain's lines, at every step.
pub fn chain_bounds(opened: OpenFlight) -> (Point, Point)? {
  chain = try ShownChain.on_paper(opened)
  turns = chain.links.map(link => link.turn)
  var points = turns
    .map(turn => opened.impression.gaps[turn])
    .flat_map(gap => [gap.player, gap.first, gap.second])
    .flat_map(shift => [shift.from.point(), shift.to.point()])
  for stray in chain.flight.rebuild.strays_among(turns) {
    points += [stray.crossed.point(), stray.wished.point()]
  }

  var least = points[0], greatest = points[0]
  for point in points { (least, greatest) = (least.min(point), greatest.max(point)) }
  (least, greatest)
}

pub fn draw(pen: Pen, opened: OpenFlight) {
  ink.draw_paper(pen)
  ink.draw_gaps(pen, opened.impression, F64(opened.placed) + ease(opened.progress, 0.6, 1.0))
  draw_last_step(pen, opened)
  for turn in 0..opened.impression.gaps.size { draw_footprint(pen, opened, turn) }
  for turn in 0..opened.placed { draw_disc(pen, opened, turn) }
  if ShownChain.on_paper(opened) is some(chain) { draw_chosen(pen, opened, chain) }
  draw_turn_under_way(pen, opened)
}

// That's the web of memories, or the latest player's arcs. They fade as the next turn begins.
fn draw_last_step(pen: Pen, opened: OpenFlight) {
  flight = opened.flight else return
  if opened.is_rebuilt() { return }
  pen.faded(1.0 - ease(opened.progress, 0.0, 0.4), () => {
    if opened.placed == 0 {
      pen.faded(0.6, () => memories.draw_web(pen, flight, 1.0))
    } else {
      memories.draw_working(pen, flight, opened.placed - 1, 1.0)
    }
  })
}

// The disc appears where the arcs cross, and takes any steps from there.
fn draw_turn_under_way(pen: Pen, opened: OpenFlight) {
  flight = opened.flight else return
  (turn, progress) = (opened.placed, opened.progress)
  if progress == 0.0 { return }
  memories.draw_working(pen, flight, turn, progress)
  placement = flight.rebuild.placement(turn)
  pace = Pace(placement, progress)
  at = pace.on_the_way(placement.crossed.point(), placement)
  pen.faded(ease(pace.working, 0.6, crossing_reached), () => {
    figures.draw_player(pen, flight.order[turn], at)
  })
}

// A thin coat of paper over the rest keeps the chain easy to follow. The chosen player's ink, the
// workings of those who are back and the links' rings are drawn again over that.
fn draw_chosen(pen: Pen, opened: OpenFlight, chain: ShownChain) {
  chosen = chain.chosen()
  pen.faded(0.68, () => ink.draw_paper(pen))
  if chosen.is_back {
    pen.faded(0.5, () => ink.draw_turn(pen, opened.impression, chosen.turn))
  }

  for link in reverse chain.links {
    opacity = if link.turn == chosen.turn { 0.6 } else { 0.15 }
    if link.is_back {
      pen.faded(opacity, () => memories.draw_working(pen, chain.flight, link.turn, 1.0))
    }
  }

  spotlight.draw_chain(
    pen,
    chain,
    under_discs: () => {
      for link in chain.links { draw_footprint(pen, opened, link.turn) }
      draw_chosen_footprint(pen, opened, chosen.turn)
    },
    over_discs: () => {},
  )
}

// The ring is wider than a disc, so that it shows however near the player came.
fn draw_footprint(pen: Pen, opened: OpenFlight, turn: Size) {
  pen.ring(opened.impression.gaps[turn].player.from.point(), 1.15 * pen.nib, 0.1, colours.graphite)
}

// The chosen player's ring is bold, in their team's colour, and dots lead from it to their disc.
fn draw_chosen_footprint(pen: Pen, opened: OpenFlight, turn: Size) {
  gap = opened.impression.gaps[turn]
  (stood, shirt) = (gap.player.from.point(), colours.shirt(gap.team))

  // It's wider than the halo, which would hide it when the gap is small.
  pen.ring(stood, 1.6 * pen.nib, 0.6, colours.night)
  pen.ring(stood, 1.6 * pen.nib, 0.34, shirt)
  if turn < opened.placed { pen.dotted_line(stood, gap.player.to.point(), colours.night) }
}

// An old flight has each player's team, but not who they were.
fn draw_disc(pen: Pen, opened: OpenFlight, turn: Size) {
  gap = opened.impression.gaps[turn]
  match opened.flight {
    some(flight) => figures.draw_player(pen, flight.order[turn], gap.player.to.point())
    none => figures.draw_shirt(pen, gap.team, gap.player.to.point())
  }
}
