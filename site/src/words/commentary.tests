import math
import vectors { vec2 }
import ../island/cast { Crowd, Team }
import ../memory/rebuild { Rebuild }
import ../memory/recall { Mind, Quirk, Slip }
import ../memory/spot { Spot }
import ../memory/web { Web }
import ../testing/by_hand { small_flight }
import ../testing/matches { run_until, twin_at }

test "the verdict averages the gaps over everyone, and the gain over the strikers alone" {
  expect small_flight().average_gap() == 3.25
  expect verdict(small_flight())
    == "On average, players are 3.3 m out, and strikers 3.0 m nearer the goal."
}

// Alopua stands 8 m off the centre line, 10 m from the first and second stripes. His goal is
// straight out from that line.
fn lone_striker(slip: Slip) -> Flight {
  quirk = Quirk {
    first_slip: slip,
    second_slip: slip,
    goal: Spot { x: -2400, y: 1900 },
    eagerness: 0,
  }

  rebuild = Rebuild(Web([Spot { x: -2400, y: 800 }]), [quirk], Mind { sharpness: 0, wishing: 0 })
  Flight { number: 1, order: [4], rebuild, ball: vec2(0.0, 0.0) }
}

test "the verdict tells a striker who has lost ground from one who has gained it" {
  // Arcs of 7.5 m cross 4.5 m off the line, and arcs of 12.5 m cross 11 m off it.
  expect verdict(lone_striker(-250))
    == "On average, players are 3.5 m out, and strikers 3.5 m further from the goal."
  expect verdict(lone_striker(250))
    == "On average, players are 3.0 m out, and strikers 3.0 m nearer the goal."
}

test "from an average that shows as 3.0 m up, it's only somewhere about here" {
  expect [0.0, 0.01, 2.94, 2.99, 3.0].map(it => nearness(it)) == [
    "Exactly here",
    "Near enough",
    "Near enough",
    "Somewhere about here",
    "Somewhere about here",
  ]

  var island = Island(7, 22, Mind { sharpness: 0, wishing: 100 })
  run_until(edit island, :admiring)
  expect headline(island) == "Somewhere about here"
}

test "an average that's rounded up to 3.0 m is only somewhere about here" {
  (rounded_up, nearer) = (twin_at(:admiring, seed: 94), twin_at(:admiring, seed: 45))
  expect detail(rounded_up)
    == "On average, players are 3.0 m out, and strikers 84 cm nearer the goal."
  expect headline(rounded_up) == "Somewhere about here"
  expect detail(nearer).starts_with("On average, players are 2.9 m out")
  expect headline(nearer) == "Near enough"
}

test "whatever the average, the verdict is what a reader would make of its figure" {
  for millimetres in 1..=11_000 {
    // An average may fall a hair to either side of where the figure changes.
    for hair in [-1e-15, 0.0, 1e-15] {
      average = F64(millimetres) / 1000.0 + hair
      is_far = length(average).strip_suffix(" m")?.to_float() is some(shown) and shown >= 3.0
      expect nearness(average) == if is_far { "Somewhere about here" } else { "Near enough" }
    }
  }
}

test "in real matches, the verdict agrees with a tape measure from each striker to the goal" {
  var ways = Set<Text>()
  for seed in 0..8 {
    var island = Island(seed, 6, Mind { sharpness: 30, wishing: 0 })
    island.sound_siren()
    before = island.airfield
    run_until(edit island, :admiring)

    // Three a side has one striker each, who attacks the other team's goal.
    strikers: List<(Size, Size)> = [(4, 42), (5, 41)]
    gain = math.sum_of(strikers, ((id, goal)) => {
      (before.at(id) - before.at(goal)).length()
        - (island.airfield.at(id) - island.airfield.at(goal)).length()
    }) / 2.0

    way = if gain > 0.0 { "nearer" } else { "further from" }
    expect detail(island).ends_with("and strikers {length(gain.abs())} {way} the goal.")
    ways.add(way)
  }

  expect ways.size == 2
}

test "a goal from just before the siren isn't announced again after the plane" {
  var island = twin_at(:playing)
  while headline(island) != "Goal for Hibiscus!" { island.advance() }
  island.sound_siren()
  run_until(edit island, :playing)
  expect headline(island) == "The match is on"
}

test "in play, the headline turns to a team's goal just when its score goes up" (
  seed: u8,
  crowd: Crowd,
) {
  var island = Island(seed, crowd, Mind { sharpness: 30, wishing: 60 })

  // In ninety seconds there's at least one restart.
  for _ in 0..5400 {
    (said, score) = (headline(island), island.football.score)
    island.advance()
    if island.phase != :playing { continue }
    for team in Team.all {
      cheer = "Goal for {team.label}!"
      has_scored = island.football.score[Int(team)] > score[Int(team)]
      expect (headline(island) == cheer and said != cheer) == has_scored
    }
  }
}
