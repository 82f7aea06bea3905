// The print, which is the gaps between where people stood and where they went back.
import vectors { vec2 }
import ../easing { ease }
import ../island/airfield { runway_edge }
import ../island/flight { FlightNumber }
import ../island/impression { Gap, Impression }
import ../island/island { Island }
import ../layers { Layer }
import ../memory/spot { Point }
import ./camera { Camera }
import ./colours
import ./pen { Pen }
import ./streak { Streak }

// Each flight takes the next pair of inks, one for each team.
const inks = [
  ["#ff3f8e", "#ffc31f"],
  ["#1f6fe5", "#19c9b4"],
  ["#ff5a2c", "#ffa6c9"],
  ["#7a45e6", "#5cc8ff"],
  ["#e0224e", "#ff9a1f"],
  ["#173a9e", "#b4df3c"],
  ["#00a184", "#ffe45c"],
]

// In the island's metres.
const paper_size = vec2(84.0, 46.0)

pub fn inks_of(flight_number: FlightNumber) -> List<Text> {
  inks[(flight_number - 1) % inks.size].map(it => Text(it))
}

// Shows the whole paper on a canvas of any shape.
pub fn camera_to_fit(size: Point) -> Camera {
  Camera { size, focus: vec2(0.0, 1.5), scale: min(size.x / paper_size.x, size.y / paper_size.y) }
}

// Shows it on a canvas that's this wide, and has the paper's own shape.
pub fn camera_for_width(width: F64) -> Camera { camera_to_fit(paper_size * (width / paper_size.x)) }

pub fn draw_paper(pen: Pen) {
  pen.box(vec2(0.0, 0.0), paper_size * 2.0, colours.paper)
  for y in [-runway_edge, runway_edge] { pen.box(vec2(0.0, y), vec2(76.0, 0.12), "#d9d2bf") }
  for x in -30..=30 by 12 { pen.box(vec2(F64(x), 0.0), vec2(6.0, 0.8), "#e9e3d2") }
}

pub fn draw_dry(pen: Pen, print: [Layer]) {
  for layer in print { draw_flight(pen, layer.flight) }
}

pub fn draw_wet(pen: Pen, island: Island) {
  if island.flight is some(flight) { draw_gaps(pen, Impression(flight), F64(island.wet_turns())) }
}

pub fn sign_paper(pen: Pen, title: Str) { pen.write(title, vec2(0.0, 22.4), 0.7, colours.tarmac) }

pub fn draw_flight(pen: Pen, flight: Impression) { draw_gaps(pen, flight, F64(flight.gaps.size)) }

// With 2.5 `turns`, the ink has spread halfway across the third player's gap.
pub fn draw_gaps(pen: Pen, flight: Impression, turns: F64) {
  pair = inks_of(flight.number)
  for turn, gap in flight.gaps {
    spread = ease(turns, F64(turn), F64(turn + 1))
    if spread > 0.0 { draw_gap(pen, gap, spread, pair[Int(gap.team)]) }
  }
}

pub fn draw_turn(pen: Pen, flight: Impression, turn: Size) {
  gap = flight.gaps[turn]
  draw_gap(pen, gap, 1.0, inks_of(flight.number)[Int(gap.team)])
}

fn draw_gap(pen: Pen, gap: Gap, spread: F64, ink: Str) {
  streak = Streak.of(gap, spread) else return
  pen.faded(0.8, () => pen.shape(streak.first, ink))
  pen.faded(0.55, () => pen.shape(streak.second, ink))
  pen.shape(streak.tail, ink)
  pen.disc(streak.head, streak.radius, ink)
}
