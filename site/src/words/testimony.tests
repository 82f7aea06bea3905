import random
import ../island/cast { name_of }
import ../memory/rebuild { Rebuild }
import ../memory/recall { Mind, Quirk }
import ../memory/spot { Spot }
import ../memory/web { Web }
import ../testing/by_hand { small_flight }
import ../testing/matches { first_flight, known_flight, malia, tavita, waved_flight }
import ../testing/models { leaned_on }

const made_do = Note { kind: :made_do, text: "Found no place on both arcs, and made do" }

test "a link tells the true distances, the recalled ones and the gap" {
  expect links(small_flight(), 2, 3) == [
    Link {
      id: 3,
      outcome: "3.5 m out",
      first: "10.0 m from the first stripe, recalls 7.5 m",
      second: "10.0 m from the second stripe, recalls 7.5 m",
      moved: "Moved Mele 3.5 m",
      mattered_most: true,
    },
  ]
}

test "a link owns up to a wish" {
  expect links(small_flight(), 1, 4)[0].notes
    == [Note { kind: :wish, text: "Wished 3.0 m toward the goal" }]
}

test "nothing is given away before a player's turn" {
  link = links(small_flight(), 1, 3)[0]
  expect (link.outcome, link.first) == ("not back yet", "10.0 m from the first stripe")
}

test "a link says so when its arcs are too short to meet" {
  var flight = small_flight(), quirks = small_flight().rebuild.quirks
  (quirks[1].first_slip, quirks[1].second_slip) = (-500, -400)
  flight.rebuild = Rebuild(flight.rebuild.web, quirks, flight.rebuild.mind)
  link = links(flight, 2, 3)[0]
  expect link.first.ends_with("recalls 5.0 m") and link.second.ends_with("recalls 6.0 m")
  expect link.notes == [made_do]
}

test "each link says how far it moved the chosen player, and only the largest is marked" {
  told = links(known_flight(), 22, tavita)
  expect told.map(link => (name_of(link.id), link.moved else "", link.mattered_most)) == [
    ("Tavita", "Moved Tavita 42 cm", false),
    ("Seini", "Moved Tavita 36 cm", false),
    ("Petoa", "Moved Tavita 1.4 m", false),
    ("Sina", "Moved Tavita 1.7 m", true),
    ("Lagi", "Moved Tavita 5 cm", false),
    ("Lupe", "Moved Tavita 81 cm", false),
  ]
}

test "no move is told until the chosen player is back" {
  expect links(known_flight(), 10, malia).all(link => link.moved is none and not link.mattered_most)
  told = links(known_flight(), 11, malia)
  expect told[0].moved == "Moved Malia 1.3 m" and told[1].moved == "Moved Malia 1.1 m"
  expect told.filter(link => link.mattered_most).map(link => link.id) == [malia]
}

test "a link gives the wish and the wave each alone, once its player is back" {
  waiting = links(waved_flight(), 9, malia)[0]
  expect waiting.outcome == "not back yet" and waiting.notes == []
  back = links(waved_flight(), 10, malia)[0]
  expect back.notes == [
    Note { kind: :wish, text: "Wished 2.7 m toward the goal" },
    Note { kind: :wave, text: "Waved 1.3 m onto the pitch" },
  ]
}

test "a keeper who's waved out of the net has neither wished nor made do" {
  losa = links(first_flight(49), 22, 1)[0]
  expect losa.outcome == "2.7 m out"
  expect losa.notes == [Note { kind: :wave, text: "Waved 1.2 m onto the pitch" }]
}

type Arcs = cross | miss | cross_off_the_ground | too_close_to_call

// School geometry in floats, which shares nothing with the compasses.
fn judge(placement: Placement) -> Arcs {
  line = placement.second.point() - placement.first.point()
  (first, second) = (metres(placement.recalled.to_first), metres(placement.recalled.to_second))
  apart = max(line.length() - first - second, (first - second).abs() - line.length())
  if apart >= 0.0 {
    return if apart > 0.06 { :miss } else { :too_close_to_call }
  }

  along = (first * first - second * second + line.length_squared()) / (2.0 * line.length())
  aside = (first * first - along * along).sqrt()
    * if placement.recalled.is_clockwise { 1.0 } else { -1.0 }
  at = placement.first.point() + (line * along + line.perpendicular() * aside) / line.length()
  beyond = max(at.x.abs() - 40.0, at.y.abs() - 19.5)
  if beyond <= 0.0 {
    :cross
  } else if beyond > 0.5 {
    :cross_off_the_ground
  } else {
    :too_close_to_call
  }
}

// Forty players, who may be anywhere on the ground.
fn strewn_flight(seed: Int, mind: Mind) -> Flight {
  var rng = random.new(seed)
  stood = List.filled_by(40, _ => Spot { x: rng.below(8001) - 4000, y: rng.below(3901) - 1950 })
  quirks = List.filled_by(40, _ => {
    (first_slip, second_slip) = (rng.below(1001) - 500, rng.below(1001) - 500)
    Quirk { first_slip, second_slip, goal: Spot { x: 3400, y: 0 }, eagerness: 20 }
  })

  order = List.filled_by(40, turn => Size(turn * 7 % 40))
  Flight { ..small_flight(), order, rebuild: Rebuild(Web(stood), quirks, mind) }
}

test "a player makes do just when their arcs miss, or cross off the ground" {
  var seen = List<Arcs>()
  for seed in 0..20 {
    flight = strewn_flight(seed, Mind { sharpness: seed * 5, wishing: 30 })
    for turn, id in flight.order {
      arcs = judge(flight.rebuild.placement(turn))
      has_made_do = links(flight, 40, id)[0].notes.has(made_do)
      expect arcs == :too_close_to_call or has_made_do == (arcs != :cross)
      seen.push(arcs)
    }
  }

  expect seen.has(:cross) and seen.has(:miss) and seen.has(:cross_off_the_ground)
  expect seen.count(it => it == :too_close_to_call) < seen.size / 50
}

test "every link of every chain names what it relies on, at distances that can be measured" {
  flight = strewn_flight(each(1, 2), Mind { sharpness: 0, wishing: 30 })
  (stood, returned) = (flight.rebuild.web.stood, flight.rebuild.returned)
  for turn, id in flight.order {
    turns = leaned_on(flight, turn)
    told = links(flight, 20, id)
    expect told.map(link => link.id) == turns.map(other => flight.order[other])
    for at, other in turns {
      (memory, quirk) = (flight.rebuild.web.memories[other], flight.rebuild.quirks[other])
      gap = (returned[other].point() - stood[other].point()).length()
      expect if other < 20 {
        reads_as(told[at].outcome, gap)
      } else {
        told[at].outcome == "not back yet"
      }

      for (words, anchor, slip) in [
        (told[at].first, memory.first, quirk.first_slip),
        (told[at].second, memory.second, quirk.second_slip),
      ] {
        (name, place) = match anchor {
          :landmark(landmark) => (Text(landmark.label), landmark.spot())
          :player(relied_on) => (name_of(flight.order[relied_on]), stood[relied_on])
        }

        distance = (place.point() - stood[other].point()).length()
        (fact, recalled) = words.cut_text(", recalls ")
        expect reads_as(fact, distance) and fact.ends_with(" {name}")
        expect match recalled {
          some(text) => other < 20 and reads_as(text, distance * F64(1000 + slip) / 1000.0)
          none => other >= 20
        }
      }
    }
  }
}

// Whether the words begin with this length, to the last figure that they give.
fn reads_as(words: Str, distance: F64) -> Bool {
  match words.split(' ').list() {
    [number, "m", ..] => number.to_float() is some(it) and (it - distance).abs() < 0.051
    [number, "cm", ..] => number.to_float() is some(it) and (it - distance * 100.0).abs() < 0.55
    else => false
  }
}

expect links(small_flight(), 2, 9) == []
