// Checks that a disc's path, a tick at a time, is to the crossing, then the wish and then the wave.
pub fn expect_steps_in(path: [Point], placement: Placement) {
  arrivals = [placement.crossed, placement.wished, placement.spot].filter_map(
    spot => path.find_where(at => (at - spot.point()).length() < 0.05)
  )

  expect arrivals.size == 3 and arrivals[0] < arrivals[1]

  // It lasts a quarter of a second, which is long enough to be seen.
  expect arrivals[2] - arrivals[1] >= 15
}
