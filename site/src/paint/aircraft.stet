// The plane, a twin turboprop that's drawn with its nose along the x axis.
import vectors { vec2 }
import ../easing { ease }
import ../island/plane { Pose }
import ../memory/spot { Point }
import ./colours
import ./pen { Pen, direction }

const wing = [
  vec2(2.6, 0.0), vec2(2.4, 4.0), vec2(1.7, 11.0), vec2(0.4, 11.0), vec2(-0.2, 4.0),
  vec2(-0.2, 0.0),
]

const wingtip = [vec2(1.85, 9.5), vec2(1.7, 11.0), vec2(0.4, 11.0), vec2(0.27, 9.5)]
const tailplane = [vec2(-8.2, 0.0), vec2(-9.4, 3.8), vec2(-10.4, 3.8), vec2(-10.3, 0.0)]
const fuselage = vec2(10.8, 1.35)

pub fn draw(pen: Pen, pose: Pose, clock: F64) {
  height = pose.height()

  // It fades into the distance, in case the window is wide enough to see that far.
  pen.faded(1.0 - ease(height, 18.0, 25.0), () => {
    draw_shadow(pen, pose.at + vec2(0.5, 0.7) * (1.0 + height), pose.heading)
    pen.placed(pose.at, pose.heading, scale: 1.0 + height * 0.03, () => draw_body(pen, clock))
  })
}

// While the runway is being cleared, only the shadow of the circling plane crosses the island.
pub fn draw_circling(pen: Pen, seconds: F64) {
  heading = (seconds - 3.7) * 0.45 - 1.4
  at = vec2(55.0, 10.0) - direction(heading).perpendicular() * 50.0
  pen.faded(ease(seconds, 1.5, 2.3) - ease(seconds, 5.2, 5.9), () => draw_shadow(pen, at, heading))
}

fn draw_shadow(pen: Pen, at: Point, heading: F64) {
  half = [vec2(10.8, 0.0), vec2(9.5, 0.7), vec2(6.5, 1.15), vec2(2.55, 1.3)]
    + wing[1..5]
    + [vec2(-0.2, 1.3), vec2(-8.4, 0.8)]
    + tailplane[1..]
  outline = half + half.reversed().map(corner => vec2(corner.x, -corner.y))
  pen.placed(at, heading, () => pen.shape(outline, "rgb(4 5 20 / 0.42)"))
}

fn draw_body(pen: Pen, clock: F64) {
  pen.oval(vec2(0.0, 0.0), fuselage, "#e3e1dd")
  pen.line([vec2(-3.0, 0.0), vec2(7.4, 0.0)], 2.5, "#e3e1dd")
  pen.arc(vec2(7.6, 0.0), 1.0, -0.9, 0.9, 0.45, colours.ocean)
  for side in [-1.0, 1.0] {
    mirror = vec2(1.0, side)
    pen.oval(vec2(2.2, 3.8) * mirror, vec2(2.2, 0.6), colours.reef)
    pen.shape(wing.map(corner => corner * mirror), "white")
    pen.shape(wingtip.map(corner => corner * mirror), colours.coral)
    pen.shape(tailplane.map(corner => corner * mirror), colours.lagoon)
    blade = 1.2 + 0.6 * (clock * 47.0).sin()
    pen.faded(0.7, () => pen.oval(vec2(4.4, 3.8) * mirror, vec2(0.14, blade), colours.cream))
  }

  pen.line([vec2(-0.1, 0.0), vec2(2.5, 0.0)], 0.2, "white")
  pen.line([vec2(-6.0, 0.0), vec2(-10.7, 0.0)], 0.4, colours.ocean)
}
