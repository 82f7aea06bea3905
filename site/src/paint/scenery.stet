// The island from above: ocean, runway, houses and lagoon, in flat stripes.
import math { tau }
import random { Rng }
import vectors { vec2 }
import ../island/airfield { runway_edge }
import ../memory/anchor { Landmark }
import ../memory/spot { Point }
import ./colours
import ./pen { Pen, direction }

// The scenery goes on this far in each direction, which is past the edge of any window.
const extent = 240.0

const roofs = ["#f2664f", "#fbf5e6", "#3a7fd5", "#ffc94d", "#f7a6b8"]
const worn_paint = "#9a9db0"

// Each stripe runs from this far across the island to the next one.
const stripes = [
  (-extent, colours.ocean),
  (-23.4, colours.reef),
  (-21.9, colours.sand),
  (-20.0, colours.grass),
  (-runway_edge, colours.tarmac),
  (runway_edge, colours.grass),
  (20.0, colours.road),
  (22.3, colours.grass),
  (27.6, colours.sand),
  (29.1, colours.shallows),
  (30.5, colours.lagoon),
]

pub fn draw_stripes(pen: Pen) {
  for at, (top, colour) in stripes {
    // Each stripe tucks a little way under the next, so that no seam shows.
    bottom = (stripes.get(at + 1)?.0 else extent) + 0.2
    pen.box(vec2(0.0, (top + bottom) / 2.0), vec2(2.0 * extent, bottom - top), colour)
  }

  for side in [-1.0, 1.0] {
    pen.box(vec2(0.0, side * 14.4), vec2(2.0 * extent, 0.16), worn_paint)
  }
}

pub fn draw_landmarks(pen: Pen) {
  for landmark in Landmark.all {
    pen.placed(landmark.spot().point(), 0.0, () => draw_landmark(pen, landmark))
  }
}

fn draw_landmark(pen: Pen, landmark: Landmark) {
  centre = vec2(0.0, 0.0)
  match landmark {
    :first_stripe | :second_stripe | :third_stripe | :fourth_stripe | :fifth_stripe
      | :sixth_stripe => pen.box(centre, vec2(6.0, 0.8), "#dcdbe0")
    :puddle => {
      pen.oval(centre, vec2(1.6, 0.9), "#46689c")
      pen.oval(vec2(1.0, 0.6), vec2(1.1, 0.7), "#46689c")
      pen.line([vec2(-0.8, -0.2), vec2(0.2, -0.2)], 0.14, "#a9c8ee")
    }
    :crack => {
      zigzag = [vec2(-2.0, -0.9), vec2(-0.9, 0.2), vec2(-0.3, -0.4), vec2(0.7, 0.7), vec2(2.0, 0.4)]
      pen.line(zigzag, 0.18, "#6d718c")
    }
    :tar_patch => pen.placed(centre, 0.2, () => pen.box(centre, vec2(2.8, 1.9), "#474b66"))
    :tyre_marks => for y in [-0.4, 0.4] {
      pen.line([vec2(y - 2.0, y), vec2(y + 2.0, y)], 0.35, "#4d516c")
    }
    :ocean_lamp | :lagoon_lamp => {
      pen.disc(centre, 0.65, colours.night)
      pen.disc(centre, 0.38, colours.cream)
    }
  }
}

// The seed is fixed, so that the village is the same each time that it's drawn.
pub fn draw_village(pen: Pen) {
  var rng = random.new(1978), x = -extent
  while x < extent {
    width = 4.0 + rng.float() * 3.5
    draw_house(pen, vec2(x + width / 2.0, 24.6 + rng.float() * 0.5), width, edit rng)
    if rng.chance(0.3) {
      draw_canoe(pen, vec2(x + 2.0, 29.4), rng.float() * 0.6 - 0.3)
    }

    x += width + 2.0
    if rng.chance(0.65) {
      draw_palm(pen, vec2(x + 1.2, 25.2 + rng.float() * 2.0), rng.float())
      x += 3.6
    }
  }
}

// Every roof has a tank beside it, since all of the island's fresh water is rain.
fn draw_house(pen: Pen, at: Point, width: F64, edit rng: Rng) {
  pen.box(at + vec2(0.4, 0.5), vec2(width, 3.4), colours.shadow)
  pen.box(at, vec2(width, 3.4), roofs[rng.below(roofs.size)])
  pen.box(at + vec2(0.0, 0.85), vec2(width, 1.7), "rgb(20 22 42 / 0.14)")
  tank = at + vec2(width / 2.0 + 0.8, -1.0)
  pen.disc(tank, 0.6, colours.tarmac)
  pen.disc(tank, 0.2, worn_paint)
}

fn draw_palm(pen: Pen, at: Point, twist: F64) {
  for frond in 0..7 {
    way = direction(twist + F64(frond) * tau / 7.0)
    (middle, side) = (at + way * 1.3, way.perpendicular() * 0.42)
    pen.shape([at, middle + side, at + way * 2.4, middle - side], colours.leaf)
  }

  pen.disc(at, 0.3, colours.gold)
}

fn draw_canoe(pen: Pen, at: Point, angle: F64) {
  pen.placed(at, angle, () => {
    for x in [-0.6, 0.6] { pen.line([vec2(x, 0.0), vec2(x, 1.1)], 0.12, "#7a4630") }
    pen.line([vec2(-1.1, 1.1), vec2(1.1, 1.1)], 0.22, "#7a4630")
    pen.oval(vec2(0.0, 0.0), vec2(2.1, 0.36), "#d9553f")
  })
}

// The surf rolls in over the reef, and fades as it reaches the shore.
pub fn draw_surf(pen: Pen, clock: F64) {
  for wave in -24..24 {
    age = (clock * 0.16 + F64(wave) * 0.382).floor_mod(1.0)
    at = vec2(F64(wave) * 5.0, -24.0 + age * 1.8)
    pen.faded(3.0 * age * (1.0 - age), () => {
      pen.line([at - vec2(age * 2.0, 0.0), at + vec2(1.0 + age * 2.0, 0.0)], 0.22, colours.cream)
    })
  }
}
