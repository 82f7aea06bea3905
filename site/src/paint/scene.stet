// The picture has two layers: a backdrop that seldom changes, and the action over it.
import ../island/island { Island }
import ../island/plane
import ./aircraft
import ./figures
import ./pen { Pen }
import ./scenery

pub fn draw_backdrop(pen: Pen) {
  scenery.draw_land(pen)
  scenery.draw_landmarks(pen)
}

pub fn draw_action(pen: Pen, island: Island) {
  scenery.draw_surf(pen, island.clock)
  figures.draw(pen, island)
  if island.phase == :scattering { aircraft.draw_circling(pen, island.seconds) }
  if island.airfield.plane is some(seconds) {
    aircraft.draw(pen, plane.pose(seconds), island.clock)
  }
}
