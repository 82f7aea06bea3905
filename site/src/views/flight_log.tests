import math
import test_tabs { css }
import vectors { vec2 }
import ../testing/driving { fly, open_match, open_with_print, text_of }
import ../testing/matches { first_flight, twin_at }
import ../testing/records { record_of }

with test_tabs

test "the log has each flight's settings and figures" {
  tab = open_match()
  tab.click("10×")
  fly(tab)
  for (slider, to) in [("Crowd", "8"), ("Sharpness of memory", "100"), ("Wishful thinking", "0")] {
    tab.type(slider, to)
  }

  fly(tab)
  tab.click("Enlarge the print")

  // The first flight's figures are measured here from the discs, before and after.
  (before, after) = (twin_at(:remembering).airfield, twin_at(:admiring).airfield)
  gap = math.sum(List.filled_by(22, id => (after.at(id) - before.at(id)).length())) / 22.0
  strikers: List<(Size, F64)> = [
    (4, 34.0), (10, 34.0), (16, 34.0), (5, -34.0), (11, -34.0), (17, -34.0),
  ]
  gain = math.sum_of(strikers, ((id, x)) => {
    (before.at(id) - vec2(x, 0.0)).length() - (after.at(id) - vec2(x, 0.0)).length()
  }) / 6.0

  expect text_of(tab, "thead button")
    == "Flight | Players | Memory | Wishing | Average gap | Strikers to goal"
  expect tab.texts(css("tbody tr", showing: "%")) == [
    "Flight 1 22 70% 30% {gap.to_fixed(1)} m {gain.to_fixed(1)} m nearer",
    "Flight 2 8 100% 0% 0 cm no nearer",
  ]
}

test "the log's last column stands clear of the table's edge" {
  tab = open_with_print([record_of(first_flight(7), 1)])
  tab.click("Enlarge the print")
  (row, label) = (tab.bounding_box(css("thead tr")), tab.bounding_box(css("th:last-child button")))
  expect row.x + row.width - (label.x + label.width) >= 8.0
}
