import ./recall { Mind, Quirk }
import ./spot { Spot }

test "a chain passes through cousins, and skips a player at the far end" {
  web = Web([
    Spot { x: 0, y: 450 },
    Spot { x: -3000, y: -600 },
    Spot { x: 600, y: 450 },
    Spot { x: 1800, y: 450 },
  ])
  expect not web.memories[3].relies_on(0)
  expect chain(web, 3) == [3, 2, 0]
  expect chain(web, 1) == [1]
}

test "changing everyone outside a chain leaves its player be" (
  crowd: List<(Spot, Quirk, Quirk)>,
  mind: Mind,
) {
  web = Web(crowd.map(it => it.0))
  before = Rebuild(web, crowd.map(it => it.1), mind)
  for turn in 0..crowd.size {
    links = chain(web, turn)
    quirks = List.filled_by(crowd.size, at => if links.has(at) { crowd[at].1 } else { crowd[at].2 })
    expect Rebuild(web, quirks, mind).returned[turn] == before.returned[turn]
  }
}
