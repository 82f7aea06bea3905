import vectors { vec2 }
import ./island/impression { Gap, Impression, Shift }
import ./memory/recall { perfect }
import ./memory/spot { Spot }

// A player went 4 m to the right, while the cousin 10 m below them went 4 m to the left.
fn crossed_over() -> Gap {
  player = Shift { from: Spot { x: 0, y: 0 }, to: Spot { x: 400, y: 0 } }
  cousin = Shift { from: Spot { x: 400, y: 1000 }, to: Spot { x: 0, y: 1000 } }
  Gap { team: :hibiscus, player, first: cousin, second: player }
}

fn layer(id: Str, gaps: [Gap]) -> Layer {
  flight = Impression { number: 1, mind: perfect, gaps, average_gap: 4.0, strikers_gain: 0.0 }
  Layer { id, flight }
}

test "a line that swung across itself inks both halves, and not the paper beside its waist" {
  print = [layer("a", [crossed_over()])]
  for inked in [vec2(2.0, 2.0), vec2(2.0, 8.0), vec2(4.7, 0.0), vec2(2.0, -0.3)] {
    expect ink_at(print, inked) is not none
  }

  for bare in [vec2(1.0, 5.0), vec2(3.0, 5.0), vec2(4.8, 0.0), vec2(2.0, -0.4)] {
    expect ink_at(print, bare) is none
  }
}

test "the latest flight and then the latest turn is on top, if it left any ink" {
  gap = crossed_over()
  exact = Gap { ..gap, player: Shift { ..gap.player, to: gap.player.from } }
  print = [layer("a", [gap]), layer("b", [gap, gap, gap, exact]), layer("c", [exact])]
  expect ink_at(print, vec2(2.0, 8.0)) is some(("b", 2))
  expect ink_at([], vec2(2.0, 8.0)) is none
}
