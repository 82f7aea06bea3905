// The runway's rule, as it's seen in the picture.
import ../island/cast { Crowd }
import ../memory/recall { Mind }
import ../testing/matches { has_restarted, run_until }
import ./colours
import ./surface { Surface }
import ./tracing { Mark, Tracing, are_together, desk_pen, picture, traced }

with Surface = Tracing()

const hazy = Mind { sharpness: 0, wishing: 100 }

fn plane_alone(island: Island) -> List<Mark> {
  pose = plane.pose(island.airfield.plane else panic("the plane is in"))
  traced(() => aircraft.draw(desk_pen, pose, island.clock))
}

fn touches_runway(mark: Mark) -> Bool {
  (least, greatest) = mark.bounds()
  least.y <= 15.0 and greatest.y >= -15.0
}

// Only shadows have a colour that can be seen through.
fn is_shadow(mark: Mark) -> Bool { mark.colour.has('/') }

// Looks at two visits of the plane, from the first tick of each, every `ticks` ticks.
fn watch_plane(crowd: Crowd, ticks: Int, look: fn(Island)) {
  var island = Island(crowd, crowd, hazy)
  for _ in 0..2 {
    run_until(edit island, :waiting)
    while island.airfield.plane is not none {
      look(island)
      for _ in 0..ticks { island.advance() }
    }
  }
}

test "the tarmac that's painted is the runway that's kept clear" {
  marks = traced(() => draw_backdrop(desk_pen, []))
  for step in -400..400 {
    y = F64(step) / 10.0 + 0.05

    // This looks past the village, and the thin line that's painted along each edge.
    stripe = marks.last_where(mark => {
      (least, greatest) = mark.bounds()
      greatest.x - least.x > 200.0 and greatest.y - least.y > 0.5 and least.y < y < greatest.y
    })

    expect (stripe?.colour == colours.tarmac) == (y.abs() < 15.0)
  }
}

test "while the plane is in, it's the only thing that's drawn on the runway" {
  watch_plane(each(6, 22, 40), 7, island => {
    expect picture(island, none).filter(touches_runway)
      == plane_alone(island).filter(touches_runway)
  })
}

test "choosing a player doesn't put their ring back under the plane" {
  var island = Island(7, 22, hazy)
  run_until(edit island, :remembering)
  stood = island.airfield.at(0)
  run_until(edit island, :waiting)
  expect not picture(island, 0).any(it => it.colour == colours.coral and it.reach_from(stood) < 1.0)
}

test "a chain leaves only its diagram under the plane, and its players stay off the runway" {
  watch_plane(12, 150, island => {
    aircraft_marks = plane_alone(island)
    for id in 0..12 {
      for mark in picture(island, id)
          .filter(it => touches_runway(it) and not aircraft_marks.has(it)) {
        is_of_link = mark.colour == colours.sky or mark.colour == colours.lilac
        expect match mark.form {
          // A name, a triangle or a dot at its corner, and a link.
          :text(text) => text.to_int() is none
          :filled => mark.points.size == 3 or (is_of_link and mark.reach_from(mark.middle()) < 0.5)
          :stroked => is_of_link and mark.points.size == 2
        }
      }
    }
  })
}

test "the plane keeps between the runway's edges wherever it passes anyone" {
  watch_plane(each(6, 40), 2, island => {
    // High on its approach it's drawn larger, but that's far to the left of everyone.
    for mark in plane_alone(island).filter(it => not is_shadow(it)) {
      (least, greatest) = mark.bounds()
      expect (-15.0 <= least.y and greatest.y <= 15.0)
        or island.airfield.figures.all(it => greatest.x < it.at.x - it.kind.radius)
    }
  })
}

test "every figure is always in the picture, and the plane is there just when it's been let in" {
  var island = Island(3, 10, hazy)
  chosen: Size? = each(none, some(4))
  while not has_restarted(island) {
    marks = picture(island, chosen)
    for figure in island.airfield.figures {
      expect marks.any(mark => {
        (mark.points[0] - figure.at).length() < 3.0
          and 0.8 < mark.reach_from(figure.at) / figure.kind.radius < 1.001
      })
    }

    fuselage = marks.first_where(mark => mark.colour == "#e3e1dd")
    match island.airfield.plane.map(seconds => plane.pose(seconds)) {
      none => expect fuselage is none
      some(pose) => expect pose.height() > 18.0
        or (fuselage is some(mark) and are_together(mark.middle(), pose.at))
    }

    for _ in 0..29 { island.advance() }
  }
}
