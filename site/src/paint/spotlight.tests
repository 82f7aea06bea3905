// The chain on the ground, for every player at every stage of a flight. Where things should be is
// read off the discs, at the siren and once everyone is back.
import vectors { vec2 }
import ../island/airfield { Airfield }
import ../island/flight { Flight }
import ../island/island { Island }
import ../memory/anchor { Anchor }
import ../memory/recall { Mind }
import ../memory/spot { metres }
import ../testing/matches { malia, twin_at, waved_flight }
import ../testing/models { leaned_on, leans_on }
import ../words/testimony
import ./camera { Camera }
import ./tracing { Mark, are_together, expect_two_steps, picture }

// One player's chain at one moment, with the turns that should be in it.
data Shown {
  island: Island,
  flight: Flight,
  at_siren: Airfield,
  rebuilt: Airfield,
  links: List<Size>,
  marks: List<Mark>,
}

fn for_each_chain(look: fn(Shown)) {
  var island = Island(each(1, 2), 14, Mind { sharpness: 40, wishing: 60 })
  island.sound_siren()
  var moments = List<Island>()
  while island.phase != :playing {
    if moments.last().map(it => (it.phase, it.placed)) != (island.phase, island.placed) {
      moments.push(island)
    }

    island.advance()
  }

  (at_siren, rebuilt) = (moments[0].airfield, island.airfield)
  for _ in 0..300 { island.advance() }
  moments.push(island)

  flight = island.flight else panic("a plane has been")
  for moment in moments {
    for turn, id in flight.order {
      links = leaned_on(flight, turn)
      look(Shown { island: moment, flight, at_siren, rebuilt, links, marks: picture(moment, id) })
    }
  }
}

// A link is drawn as it was remembered until its player is back, and then as it was rebuilt.
fn Shown.place(self, link: Size, anchor: Anchor) -> Point {
  match anchor {
    :landmark(landmark) => landmark.spot().point()
    :player(turn) if link < @island.placed => @rebuilt.at(@flight.order[turn])
    :player(turn) => @at_siren.at(@flight.order[turn])
  }
}

fn Shown.anchors(self, link: Size) -> List<(Anchor, Text)> {
  memory = @flight.rebuild.web.memories[link]
  [(memory.first, colours.sky), (memory.second, colours.lilac)]
}

fn is_bold_line(mark: Mark) -> Bool {
  mark.points.size == 2 and mark.width > 0.2 and mark.opacity == 1.0
}

test "the bold lines join each link to the two things that it relies on, and nothing else" {
  var longest = 0
  for_each_chain(shown => {
    bold = shown.marks.filter(is_bold_line)
    expect bold.size == 2 * shown.links.size
    for link in shown.links {
      for (anchor, colour) in shown.anchors(link) {
        expect bold.any(line => {
          line.colour == colour
            and are_together(line.points[0], shown.place(link, :player(link)))
            and are_together(line.points[1], shown.place(link, anchor))
        })
      }
    }

    longest = max(longest, shown.links.size)
  })

  expect longest >= 5
}

table Side | y: F64 {
  above    | -1.0
  below    | 1.0
}

// A name is written straight above what it names, or straight below.
fn is_name_by(mark: Mark, name: Str, point: Point, side: Side) -> Bool {
  offset = mark.middle() - point
  mark.form == :text(name) and offset.x.abs() < 1e-6 and 1.0 < offset.y * side.y < 3.0
}

// Whether another name is within a few pixels of where this one would go. At a desk, each letter
// is about 75 cm square.
fn is_crowded_above(names: [Mark], name: Str, point: Point) -> Bool {
  (middle, half) = (point - vec2(0.0, 2.1), vec2(F64(name.size), 1.0) * 0.375)
  names.any(other => {
    other.form != :text(name)
      and other.meets(Mark { ..other, points: [middle - half, middle + half] }, margin: 0.4)
  })
}

test "just the chain's players are lit and named, each in their place, and the chosen one is ringed" {
  for_each_chain(shown => {
    texts = shown.marks.filter(mark => mark.form is :text(_) and mark.opacity == 1.0)
    names = texts.filter(mark => mark.colour == "white")
    numbers = texts.filter(mark => mark.colour == colours.night)
    expect names.size == shown.links.size and numbers.size == shown.links.size
    for link in shown.links {
      id = shown.flight.order[link]
      at = if link < shown.island.placed {
        shown.rebuilt.at(id)
      } else {
        shown.island.airfield.at(id)
      }

      if not names.any(mark => is_name_by(mark, name_of(id), at, :above)) {
        expect is_crowded_above(names, name_of(id), at)
        expect names.any(mark => is_name_by(mark, name_of(id), at, :below))
      }

      expect numbers.any(mark => mark.form == :text("{id / 2 + 1}") and mark.reach_from(at) < 1.0)

      is_ringed = shown.marks.any(mark => mark.colour == "white" and is_around(mark, at, 1.3))
      expect is_ringed == (link == shown.links[0])
    }
  })
}

test "a landmark is named only where it is, and only if the chain relies on it" {
  var named = 0
  for_each_chain(shown => {
    anchors = shown.links.flat_map(link => shown.anchors(link))
    for mark in shown.marks.filter(it => it.form is :text(_) and it.colour == colours.shallows) {
      named += 1
      expect anchors.any(((anchor, _)) => {
        anchor is :landmark(it)
          and Side.all.any(
            side => is_name_by(mark, it.label["the ".size..], it.spot().point(), side)
          )
      })
    }
  })

  expect named > 0
}

fn is_around(mark: Mark, centre: Point, radius: F64) -> Bool {
  mark.form == :stroked
    and mark.points.all(point => (point - centre).length().is_near(radius, 1e-6))
}

test "each link that's back has its two arcs, at the recalled distances, and nobody else has any" {
  for_each_chain(shown => {
    arcs = shown.marks.filter(mark => {
      mark.form == :stroked
        and mark.points.size > 4
        and [colours.sky, colours.lilac].has(mark.colour)
    })

    back = shown.links.filter(link => link < shown.island.placed)
    expect arcs.size == 2 * back.size
    for link in back {
      recalled = shown.flight.rebuild.placement(link).recalled
      for side, (anchor, colour) in shown.anchors(link) {
        radius = metres([recalled.to_first, recalled.to_second][side])
        expect arcs.any(
          arc => arc.colour == colour and is_around(arc, shown.place(link, anchor), radius)
        )
      }
    }
  })
}

test "a link's footprint shows when everyone's would, and once play has resumed" {
  var seen = Set<Bool>()
  for_each_chain(shown => {
    whole_match = picture(shown.island, none)
    for link in shown.links {
      stood = shown.at_siren.at(shown.flight.order[link])
      is_shown = shown.marks.any(mark => is_around(mark, stood, 0.8))
      would_show = whole_match.any(mark => is_around(mark, stood, 0.8))
      expect is_shown == (would_show or shown.island.phase == :playing)
      seen.add(is_shown)
    }
  })

  expect seen.size == 2
}

test "the star is round whoever the words mark, so there's none until the chosen player is back" {
  var seen = Set<Int>()
  for_each_chain(shown => {
    told = testimony.links(shown.flight, shown.island.placed, shown.flight.order[shown.links[0]])
    marked = told.filter(link => link.mattered_most)
    stars = shown.marks.filter(mark => mark.colour == colours.lime)
    expect stars.size == marked.size
    expect marked.all(link => stars[0].reach_from(shown.rebuilt.at(link.id)).is_near(2.5, 1e-6))
    seen.add(stars.size)
  })

  expect seen.size == 2
}

test "Malia's wish and wave are two steps over her star, and aren't given away before her turn" {
  rebuilt = twin_at(:admiring, seed: 15)
  expect_two_steps(picture(rebuilt, malia), waved_flight().rebuild.placement(9))
  for turn, id in waved_flight().order {
    has_arrow = picture(rebuilt, id).any(mark => mark.colour == colours.orange)
    expect has_arrow == leans_on(waved_flight(), turn, 9)
  }

  expect picture(twin_at(:rebuilding, seed: 15), malia).all(mark => mark.colour != colours.orange)
}

test "two of a chain who wait side by side can both be read" {
  island = twin_at(:returning)
  names = picture(island, 0).filter(it => it.form == :text("Sosene") or it.form == :text("Fetu"))
  expect names.size == 2 and not names[0].meets(names[1])
}

fn is_name(mark: Mark) -> Bool {
  mark.form is :text(_) and (mark.colour == "white" or mark.colour == colours.shallows)
}

test "no name is written over another, on a phone either, and the chosen player's is always there" {
  phone = Camera.over_island(vec2(390.0, 558.0))
  for_each_chain(shown => {
    chosen = shown.flight.order[shown.links[0]]
    for marks in [shown.marks, picture(shown.island, chosen, camera: phone)] {
      names = marks.filter(is_name)
      expect names.any(name => name.form == :text(name_of(chosen)))
      for at, name in names {
        expect names[..at].filter(other => other.meets(name)).map(other => other.form) == []
      }
    }
  })
}
