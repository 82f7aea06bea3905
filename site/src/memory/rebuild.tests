import ../testing/by_hand { steady, two_cousins }

test "a slip is passed on to whoever relies on it" {
  vague = Quirk { ..steady, first_slip: 500, second_slip: 500 }
  rebuild = two_cousins(vague, steady, Mind { sharpness: 28, wishing: 0 })

  // Both distances seem 36% longer, at 10.2 m, and 10.2² - 6² is about 8.24².
  expect rebuild.returned[0] == Spot { x: 0, y: 824 }
  expect rebuild.gap(0) == 3.74
  expect rebuild.returned[1].metres_to(rebuild.returned[0]).is_near(6.0, 0.02)
  expect rebuild.returned[1].metres_to(Spot { x: 600, y: 0 }).is_near(4.5, 0.02)
  expect rebuild.gap(1) > 1.0
}

test "each slip belongs to its own arc" {
  lopsided = Quirk { ..steady, first_slip: 200, second_slip: -400 }
  recalled = two_cousins(lopsided, steady, Mind { sharpness: 50, wishing: 0 }).placement(0).recalled
  expect (recalled.to_first, recalled.to_second) == (825 * 825, 600 * 600)
}

test "half the wishing takes an eager player half as far toward the goal" {
  eager = Quirk { ..steady, eagerness: 20 }
  expect two_cousins(eager, steady, Mind { sharpness: 100, wishing: 100 }).gain(0) == 6.0
  expect two_cousins(eager, steady, Mind { sharpness: 100, wishing: 50 }).gain(0) == 3.0
}

test "with perfect memory and no wishing, everyone returns exactly" (crowd: List<(Spot, Quirk)>) {
  stood = crowd.map(it => it.0)
  expect Rebuild(Web(stood), crowd.map(it => it.1), perfect).returned == stood
}

test "any crowd can be rebuilt in any state of mind" (crowd: List<(Spot, Quirk)>, mind: Mind) {
  expect Rebuild(Web(crowd.map(it => it.0)), crowd.map(it => it.1), mind).size() == crowd.size
}

// Where someone ends up who stood at `from`, and wishes themselves all the way to `to`.
fn after_straying(from: (Int, Int), to: (Int, Int)) -> (Int, Int) {
  quirk = Quirk { ..steady, goal: Spot { x: to.0, y: to.1 }, eagerness: 100 }
  web = Web([Spot { x: from.0, y: from.1 }])
  spot = Rebuild(web, [quirk], Mind { sharpness: 100, wishing: 100 }).returned[0]
  (spot.x, spot.y)
}

test "a stray is waved straight to the nearest line, or to a corner" {
  expect after_straying((0, 450), (3400, -1400)) == (3400, -1400)
  expect after_straying((0, 450), (-3401, 70)) == (-3400, 70)
  expect after_straying((0, 1400), (70, 1401)) == (70, 1400)
  expect after_straying((0, 450), (3900, -1900)) == (3400, -1400)
}

test "someone who stood over a line is waved only if they'd end further off" {
  expect after_straying((0, 1600), (70, 1500)) == (70, 1500)
  expect after_straying((0, 1600), (70, 1600)) == (70, 1600)
  expect after_straying((0, 1600), (70, 1601)) == (70, 1400)
}
