// Memories made visible: the web of triangles at the siren, and the compass arcs that follow.
import ../easing { ease }
import ../island/cast { team_of }
import ../island/flight { Flight }
import ../island/island { Island }
import ../island/pace { Pace, crossing_reached }
import ../memory/recall { Placement }
import ../memory/spot { Point, metres }
import ./colours
import ./pen { Pen, angle_of, direction }

// An arc starts this many radians before the crossing, and runs on a little past it.
const run_up = 2.9
const overrun = 0.6

// The web spreads outward from the ball, and is whole when `spread` is 1.
pub fn draw_web(pen: Pen, flight: Flight, spread: F64) {
  for turn in 0..flight.order.size {
    start = 0.7 * F64(turn) / F64(flight.order.size)
    draw_memory(pen, flight, turn, ease(spread, start, start + 0.3))
  }
}

// One player's triangle as it really was. It flashes while it grows out from their feet.
pub fn draw_memory(pen: Pen, flight: Flight, turn: Size, grown: F64) {
  if grown == 0.0 { return }
  (stood, memory) = (flight.rebuild.web.stood, flight.rebuild.web.memories[turn])
  here = stood[turn].point()
  first = here.mix(memory.first.among(stood).point(), grown)
  second = here.mix(memory.second.among(stood).point(), grown)
  draw_triangle(pen, here, first, second, flash_at(flight, turn), 1.0 - 0.15 * grown)
}

// Each team's triangles are in shades near its shirt's, so that neighbours can be told apart.
fn flash_at(flight: Flight, turn: Size) -> Text {
  match team_of(flight.order[turn]) {
    :hibiscus => ["#ff3d71", "#ff6fc1", "#c653ff"][turn % 3]
    :frangipani => ["#ffe14d", "#ff9f1c", "#ff7438"][turn % 3]
  }
}

fn shirt_at(flight: Flight, turn: Size) -> Text { colours.shirt(team_of(flight.order[turn])) }

fn draw_triangle(pen: Pen, here: Point, first: Point, second: Point, fill: Str, opacity: F64) {
  pen.faded(opacity, () => pen.shape([here, first, second], fill))
  for (anchor, colour) in [(first, pen.ground.first), (second, pen.ground.second)] {
    pen.line([here, anchor], 0.14, colour)
    pen.dot(anchor, 0.3, colour)
  }
}

// A ring marks where a player was really standing, which only we can see.
pub fn draw_footprint(pen: Pen, island: Island, flight: Flight, turn: Size) {
  pen.faded(footprint_opacity(island), () => {
    pen.ring(flight.rebuild.web.stood[turn].point(), 0.8, 0.13, shirt_at(flight, turn))
  })
}

// The rings go while the plane is in, where they would look like people left on the runway.
fn footprint_opacity(island: Island) -> F64 {
  match island.phase {
    :waiting => 0.0
    :scattering => 1.0 - ease(island.seconds, 2.5, 4.5)
    :returning => ease(island.seconds, 0.0, 1.5)
    :playing | :remembering | :rebuilding | :admiring => 1.0
  }
}

// The working so far, where 2.5 `turns` is halfway through the third. Older working grows faint.
pub fn draw_workings(pen: Pen, flight: Flight, turns: F64) {
  for turn in 0..flight.order.size {
    age = turns - F64(turn)
    if age <= 0.0 { return }
    pen.faded(1.0 - 0.62 * ease(age, 1.7, 4.0), () => draw_working(pen, flight, turn, age))
  }
}

// One player's two arcs, triangle, wish and wave, which are finished when `progress` is 1.
pub fn draw_working(pen: Pen, flight: Flight, turn: Size, progress: F64) {
  placement = flight.rebuild.placement(turn)
  (first, second) = (placement.first.point(), placement.second.point())
  (crossed, pace) = (placement.crossed.point(), Pace(placement, progress))
  pen.faded(ease(pace.working, 0.6, crossing_reached), () => {
    draw_triangle(pen, crossed, first, second, "#4f7dff", 0.35)
  })

  (to_first, to_second) =
    (metres(placement.recalled.to_first), metres(placement.recalled.to_second))
  (first_swept, second_swept) = (ease(pace.working, 0.0, 0.55), ease(pace.working, 0.15, 0.7))
  swing_compass(pen, first, to_first, crossed, 1.0, first_swept, pen.ground.first)
  swing_compass(pen, second, to_second, crossed, -1.0, second_swept, pen.ground.second)
  if pace.working >= crossing_reached { draw_wish(pen, placement, pace.wish) }
  if pace.wave > 0.0 { draw_wave(pen, placement, pace.wave) }
}

// `way` is 1 for clockwise, or -1. The compass's arm shows until the arc has been `swept`.
fn swing_compass(
  pen: Pen,
  centre: Point,
  radius: F64,
  toward: Point,
  way: F64,
  swept: F64,
  colour: Str,
) {
  if swept == 0.0 { return }
  start = angle_of(toward - centre) - way * run_up
  end = start + way * (run_up + overrun) * swept
  pen.arc(centre, radius, start, end, 0.24, colour)
  pen.faded(1.0 - ease(swept, 0.9, 1.0), () => {
    pencil = centre + direction(end) * radius
    pen.faded(0.13, () => pen.wedge(centre, radius, start, end, colour))
    pen.line([centre, pencil], 0.14, pen.ground.plain)
    pen.dot(pencil, 0.36, pen.ground.plain)
    pen.ring(centre, 1.35 * pen.nib, 0.24, colour)
  })
}

pub fn draw_wish(pen: Pen, placement: Placement, gone: F64) {
  crossed = placement.crossed.point()
  pen.dot(crossed, 0.3, pen.ground.plain)
  pen.line([crossed, crossed.mix(placement.wished.point(), gone)], 0.2, pen.ground.plain)
}

// The arrow's tip stops short of the player's centre, so that their number can still be read.
pub fn draw_wave(pen: Pen, placement: Placement, gone: F64) {
  (from, step) = (placement.wished.point(), placement.spot.point() - placement.wished.point())
  (way, length) = (step.normalize_or_zero(), step.length() * gone - 0.6 * pen.nib)
  pen.arrow(from + way * length, way, length, colours.orange)
}
