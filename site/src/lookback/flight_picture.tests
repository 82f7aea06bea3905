import ../island/airfield { tick }
import ../island/cast { name_of, shirt_of, team_of }
import ../island/flight { Flight }
import ../island/impression { Impression }
import ../island/pace { expect_steps_in }
import ../layers { Layer }
import ../memory/recall { Mind, perfect }
import ../paint/colours
import ../paint/surface { Surface }
import ../paint/tracing { Mark, Tracing, are_together, expect_two_steps, traced }
import ../testing/matches { known_flight, malia, tavita, waved_flight }
import ../testing/models { leaned_on }

with Surface = Tracing()

fn marks_of(opened: OpenFlight) -> List<Mark> {
  traced(() => draw(pen_for(ink.camera_for_width(900.0)), opened))
}

fn ink_among(marks: [Mark]) -> List<Mark> { marks.filter(it => ink.inks_of(1).has(it.colour)) }

// The ink that the first few players left in the print.
fn printed(flight: Flight, turns: Size) -> List<Mark> {
  var impression = Impression(flight)
  impression.gaps.truncate(turns)
  traced(() => ink.draw_dry(Pen { camera: ink.camera_for_width(900.0) }, [
    Layer { id: "a", flight: impression },
  ]))
}

// The players whose number is written where they went back.
fn numbered(marks: [Mark], flight: Flight) -> List<Size> {
  numbers = marks.filter(mark => mark.form is :text(text) and text.to_int() is not none)
  var ids = List<Size>()
  for mark in numbers {
    turn = flight.rebuild.returned.find_where(it => mark.reach_from(it.point()) < 1.0)
    id = flight.order[turn else panic("a number is where nobody went")]
    expect mark.form == :text("{shirt_of(id)}")
    if not ids.has(id) { ids.push(id) }
  }

  ids
}

test "the paper has the flight's ink, a ring where each stood, and their disc where they went" {
  flight = known_flight()
  marks = marks_of(OpenFlight("a", Impression(flight)))
  expect ink_among(marks) == printed(flight, 22) and numbered(marks, flight) == flight.order
  rings = marks.filter(mark => mark.form == :stroked)
  expect rings.size == 22
  for turn, ring in rings {
    expect ring.reach_from(flight.rebuild.web.stood[turn].point()).is_near(1.2, 1e-6)
  }
}

test "every chain has its own bold lines and names, and no others" {
  flight = known_flight()
  var opened = OpenFlight("a", Impression(flight))
  for turn, id in flight.order {
    opened.choose(id)
    marks = marks_of(opened)
    links = leaned_on(flight, turn)
    bold = marks.filter(it => it.points.size == 2 and it.width > 0.2 and it.opacity == 1.0)
    expect bold.map(line => (line.points[0], line.points[1])) == links.flat_map(link => {
      gap = opened.impression.gaps[link]
      [gap.first, gap.second].map(thing => (gap.player.to.point(), thing.to.point()))
    })

    for other, player in flight.order {
      expect marks.any(mark => mark.form == :text(name_of(player))) == links.has(other)
    }
  }
}

test "Sina has the star in Tavita's chain, and a perfect flight has no star or ink" {
  var flight = known_flight(), opened = OpenFlight("a", Impression(known_flight()))
  opened.choose(tavita)
  sina = flight.rebuild.returned[flight.order.find(5) else panic("she played")].point()
  stars = marks_of(opened).filter(mark => mark.colour == colours.lime)
  expect stars.size == 1 and stars[0].reach_from(sina).is_near(2.5, 1e-6)

  flight.rethink(perfect)
  opened = OpenFlight("b", Impression(flight))
  opened.choose(tavita)
  expect ink_among(marks_of(opened)) == [] and marks_of(opened).all(it => it.colour != colours.lime)
}

test "at each step, just those who are back have discs and ink" {
  flight = known_flight()
  var opened = OpenFlight("a", Impression(flight))
  for placed in 0..=22 {
    opened.slide_to(placed)
    opened.choose(none)
    expect ink_among(marks_of(opened)) == printed(flight, placed)
    expect numbered(marks_of(opened), flight) == flight.order[..placed]

    opened.choose(malia)
    (marks, due) = (marks_of(opened), printed(flight, placed))
    expect ink_among(marks).all(mark => due.any(it => it.points == mark.points))
    expect numbered(marks, flight) == flight.order[..placed]
    expect marks.any(mark => mark.colour == colours.lime) == (placed >= 11)
  }

  expect flight.order[..3].map(id => name_of(id)) == ["Lupe", "Iakopo", "Tala"]
}

test "with nobody back, each player's memory is a triangle" {
  var opened = OpenFlight("a", Impression(known_flight()))
  opened.slide_to(0)
  triangles = marks_of(opened).filter(mark => mark.points.size == 3)
  expect triangles.size == 22
  for turn, gap in opened.impression.gaps {
    for corner, thing in [gap.player, gap.first, gap.second] {
      expect are_together(triangles[turn].points[corner], thing.from.point())
    }
  }
}

test "a replay sweeps each player's arcs in turn, and ends on the picture that it opened with" {
  var opened = OpenFlight("a", Impression(known_flight()))
  opened.choose(each(none, some(10)))
  at_first = marks_of(opened)
  var swept = List<Size>()
  opened.replay()
  while opened.is_replaying {
    // A compass shades a wedge only while it's swinging.
    is_sweeping = marks_of(opened).any(mark => mark.form == :filled and mark.points.size == 34)
    if is_sweeping and swept.last() != opened.placed { swept.push(opened.placed) }
    opened.advance(0.25)
  }

  expect swept == List.filled_by(22, turn => Size(turn)) and marks_of(opened) == at_first
}

test "a replay shows Malia wish and then step in" {
  var opened = OpenFlight("a", Impression(waved_flight())), path = List<Point>()
  opened.slide_to(9)
  opened.pause_or_resume()
  while opened.placed == 9 {
    shirt = marks_of(opened).last_where(mark => mark.colour == colours.coral)
    path.push(shirt?.middle() else panic("some of her team are back"))
    opened.advance(tick)
  }

  expect_steps_in(path, waved_flight().rebuild.placement(9))
}

test "her chain has the wish and the wave as two steps, once she's back" {
  var opened = OpenFlight("a", Impression(waved_flight()))
  opened.choose(malia)
  opened.slide_to(9)
  expect marks_of(opened).all(mark => mark.colour != colours.orange)
  opened.slide_to(each(10, 22))
  expect_two_steps(marks_of(opened), waved_flight().rebuild.placement(9))
}

test "a small screen keeps the whole of a long wave in view" {
  var flight = waved_flight()
  flight.rethink(Mind { sharpness: 0, wishing: 0 })
  var opened = OpenFlight("a", Impression(flight))
  opened.choose(malia)
  expect chain_bounds(opened).map(bounds => bounds.1.y) == 19.5
}

test "only the chosen player's ring is bold, and dots join it to their disc once they're back" {
  flight = waved_flight()
  var opened = OpenFlight("a", Impression(flight))
  opened.slide_to(each(0, 9, 10, 22))
  for turn, id in flight.order {
    opened.choose(id)
    (marks, shift) = (marks_of(opened), opened.impression.gaps[turn].player)
    rings = marks.filter(it => it.form == :stroked and [colours.coral, colours.gold].has(it.colour))
    expect rings.size == 1 and rings[0].colour == colours.shirt(team_of(id))
    expect rings[0].width > 0.3 and rings[0].reach_from(shift.from.point()).is_near(1.77, 1e-6)

    dots = marks.filter(
      it => it.colour == colours.night and it.reach_from(it.middle()).is_near(0.2, 1e-6)
    )
    if turn < opened.placed {
      expect are_together(dots[0].middle(), shift.from.point())
      expect are_together(dots[dots.size - 1].middle(), shift.to.point())
      expect F64(dots.size) > flight.rebuild.gap(turn)
    } else {
      expect dots == []
    }
  }
}
