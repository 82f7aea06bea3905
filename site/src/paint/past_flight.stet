// One flight of the print, alone on the paper.
import ../viewing { Viewing }
import ./camera { Camera }
import ./colours
import ./figures
import ./ink
import ./pen { Pen }

// A disc can be read on a phone, and doesn't swell to hide its gap as the paper is enlarged.
pub fn pen_for(camera: Camera) -> Pen {
  Pen { camera, nib: camera.scale.clamp(7.5, 12.0) / camera.scale }
}

pub fn draw(pen: Pen, viewing: Viewing) {
  gaps = viewing.impression.gaps
  ink.draw_paper(pen)
  ink.draw_flight(pen, viewing.impression)
  for turn in 0..gaps.size { draw_footprint(pen, viewing, turn) }
  for turn in 0..gaps.size { draw_disc(pen, viewing, turn) }
}

// The ring is wider than a disc, so that it shows however near the player came.
fn draw_footprint(pen: Pen, viewing: Viewing, turn: Size) {
  pen.ring(viewing.impression.gaps[turn].player.from.point(), 1.15 * pen.nib, 0.1, colours.graphite)
}

// An old flight has each player's team, but not who they were.
fn draw_disc(pen: Pen, viewing: Viewing, turn: Size) {
  gap = viewing.impression.gaps[turn]
  match viewing.flight {
    some(flight) => figures.draw_player(pen, flight.order[turn], gap.player.to.point())
    none => figures.draw_shirt(pen, gap.team, gap.player.to.point())
  }
}
