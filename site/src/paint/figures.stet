// The players and everything else that has to get off the runway.
import vectors { vec2 }
import ../island/airfield { Figure, Kind }
import ../island/cast { Team, goal_half_width, shirt_of, team_of }
import ../island/island { Island }
import ../island/roadside { napping_place, old_dog }
import ../island/scatter { mouth_of }
import ../memory/spot { Point }
import ./colours
import ./pen { Pen, angle_of }

const coats = ["#f3e3c3", "#b9713b", "#d9a35b"]
const frames = [colours.sky, "#ff8a3d", colours.lilac]

// The figures are drawn from last to first, which puts the people on top.
pub fn draw(pen: Pen, island: Island) {
  for id in reverse 0..island.airfield.figures.size { draw_figure(pen, island, id) }
  if island.airfield.at(old_dog) == napping_place { draw_snore(pen, island.clock) }
}

fn draw_figure(pen: Pen, island: Island, id: Size) {
  figure = island.airfield.figures[id]
  facing = angle_of(figure.facing)
  match figure.kind {
    :person if id < island.crowd => draw_player(pen, id, figure.at)
    :person => draw_onlooker(pen, id, figure.at)
    :ball => draw_ball(pen, figure)
    :goal => pen.placed(figure.at, angle_of(mouth_of(figure.at)), () => draw_goal(pen))
    :dog =>
      pen.placed(figure.at, facing, () => draw_dog(pen, coats[id % 3], island.clock + F64(id)))
    :bicycle => pen.placed(figure.at, facing, () => draw_bicycle(pen, frames[id % 3]))
  }
}

fn draw_snore(pen: Pen, clock: F64) {
  for lag in [0.0, 0.5] {
    age = (clock * 0.4 + lag).floor_mod(1.0)
    at = napping_place + vec2(0.8 + age, -0.8 - age * 1.6)
    pen.faded(1.0 - age, () => pen.write("z", at, 0.8 + age * 0.7, colours.cream))
  }
}

pub fn draw_player(pen: Pen, id: Size, at: Point) {
  draw_shirt(pen, team_of(id), at)
  pen.write("{shirt_of(id)}", at, 1.05 * pen.nib, colours.night)
}

pub fn draw_shirt(pen: Pen, team: Team, at: Point) {
  pen.dot(at, Kind.person.radius, colours.night)
  pen.dot(at, Kind.person.radius - 0.1, colours.shirt(team))
}

fn draw_onlooker(pen: Pen, id: Size, at: Point) {
  pen.disc(at + vec2(0.12, 0.16), 0.65, colours.shadow)
  pen.disc(at, 0.65, [colours.cream, colours.shallows, colours.sand][id % 3])
}

fn draw_ball(pen: Pen, ball: Figure) {
  pen.disc(ball.at, ball.kind.radius, "white")
  pen.disc(ball.at + vec2(ball.at.x.sin(), ball.at.y.sin()) * 0.2, 0.17, colours.night)
}

fn draw_goal(pen: Pen) {
  (half, back) = (goal_half_width, -1.2)
  for strand in -4..=4 {
    y = F64(strand) * half / 5.0
    pen.line([vec2(0.0, y), vec2(back, y)], 0.05, colours.cream)
  }

  pen.line(
    [vec2(0.0, -half), vec2(back, -half), vec2(back, half), vec2(0.0, half)],
    0.1,
    colours.cream,
  )
  pen.line([vec2(0.0, -half), vec2(0.0, half)], 0.32, colours.cream)
}

fn draw_dog(pen: Pen, coat: Str, clock: F64) {
  pen.line([vec2(-0.7, 0.0), vec2(-1.3, (clock * 9.0).sin() * 0.3)], 0.16, coat)
  pen.oval(vec2(-0.1, 0.0), vec2(0.85, 0.45), "#5b3722")
  pen.oval(vec2(-0.1, 0.0), vec2(0.77, 0.37), coat)
  for side in [-1.0, 1.0] { pen.disc(vec2(0.68, side * 0.33), 0.19, "#5b3722") }
  pen.oval(vec2(0.85, 0.0), vec2(0.45, 0.28), coat)
  pen.disc(vec2(1.28, 0.0), 0.11, "#5b3722")
}

fn draw_bicycle(pen: Pen, colour: Str) {
  pen.line([vec2(-1.4, 0.0), vec2(1.4, 0.0)], 0.3, colours.night)
  pen.line([vec2(-1.4, 0.0), vec2(1.4, 0.0)], 0.14, colours.cream)
  pen.line([vec2(0.0, -0.5), vec2(0.7, -0.5), vec2(0.7, 0.5), vec2(0.0, 0.5)], 0.16, colour)
  pen.oval(vec2(-0.15, 0.0), vec2(0.42, 0.65), colour)
  pen.disc(vec2(0.0, 0.0), 0.3, colours.night)
}
