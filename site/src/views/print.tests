// The ink on the paper, and its stains on the ground.
import json
import random
import test_tabs { BrowserTab, becomes_true, wait }
import ../island/impression { Gap, Impression, Shift }
import ../memory/recall { perfect }
import ../memory/spot { Point, Spot }
import ../paint/colours
import ../testing/driving {
  fly, fly_at, logged_numbers, open_match, open_with_print, text_of, wait_for_flights,
  wait_for_headline,
}
import ../testing/matches { first_flight }
import ../testing/pixels { PageCanvas, colour_at }
import ../testing/records { record_of }

with test_tabs

const bare_paper = "#fffdf7"

// The middle of each gap of over two metres that the first flight leaves, off the painted stripes.
fn wide_gaps() -> List<Point> {
  rebuild = first_flight(7).rebuild
  List
    .filled_by(rebuild.size(), turn => Size(turn))
    .filter(turn => rebuild.gap(turn) > 2.0)
    .map(turn => rebuild.web.stood[turn].point().mix(rebuild.returned[turn].point(), 0.5))
    .filter(point => 1.0 < point.y.abs() < 14.0)
}

fn inked_gaps(tab: BrowserTab) -> Int {
  wide_gaps().count(gap => colour_at(tab, :small_print, gap) != bare_paper)
}

fn ground_at_gaps(tab: BrowserTab) -> List<Text> {
  wide_gaps().map(gap => colour_at(tab, :backdrop, gap))
}

fn stained_gaps(tab: BrowserTab) -> Int {
  ground_at_gaps(tab).count(colour => colour != colours.tarmac)
}

// The flight that has the wide gaps, as a perfect memory would have left it.
fn inkless_record(number: Int) -> Text {
  var flight = first_flight(7)
  flight.rethink(perfect)
  record_of(flight, number)
}

// Only the first of them has left any ink.
fn forty_records() -> List<Text> {
  [record_of(first_flight(7), 1)] + List.filled_by(39, at => inkless_record(at + 2))
}

fn fly_without_ink(tab: BrowserTab) {
  tab.type("Wishful thinking", "0")
  fly_at(tab, 100)
}

fn dot_of(number: Int) -> Spot {
  Spot { x: number % 25 * 300 - 3600, y: number / 25 * 200 - 1300 }
}

// Saves a flight, as another tab would, whose ink is one dot that no other flight covers.
fn store_dot(tab: BrowserTab, number: Int) {
  to = dot_of(number)
  shift = Shift { from: Spot { ..to, x: to.x - 150 }, to }
  gaps = [Gap { team: :hibiscus, player: shift, first: shift, second: shift }]
  flight = Impression { number, mind: perfect, gaps, average_gap: 1.5, strikers_gain: 0.0 }
  tab.store_file("print/{number}", json.encode(flight).bytes)
}

fn missing_dots(tab: BrowserTab, canvas: PageCanvas, numbers: [Int]) -> List<Int> {
  numbers.filter(number => colour_at(tab, canvas, dot_of(number).point()) != ink.inks_of(number)[0])
}

test "the gaps fill with colour, which stays for the next flight" {
  tab = open_match()
  expect text_of(tab, ".flights") == "Blank until a plane has been"
  expect wide_gaps().size >= 3 and inked_gaps(tab) == 0
  tab.click("10×")
  for title in ["1 flight", "2 flights"] {
    fly(tab)
    expect text_of(tab, ".flights") == title and inked_gaps(tab) == wide_gaps().size
  }
}

test "a reload keeps the print" {
  tab = open_match()
  tab.click("10×")
  fly(tab)
  tab.reload()
  wait_for_flights(tab, 1)
  expect inked_gaps(tab) == wide_gaps().size
}

test "the forty-first flight doesn't rub out the first" {
  set_time_limit(120s)
  tab = open_with_print(forty_records())
  expect becomes_true(3s, () => inked_gaps(tab) == wide_gaps().size)
  fly_without_ink(tab)
  expect inked_gaps(tab) == wide_gaps().size and text_of(tab, ".flights") == "41 flights"
}

test "ink wears off the ground after forty more flights, though the print still has it" {
  set_time_limit(120s)
  tab = open_with_print(forty_records())
  tab.click("Pause")
  stained = ground_at_gaps(tab)
  tab.store_file("print/40", inkless_record(41).bytes)
  wait_for_flights(tab, 41)
  worn = ground_at_gaps(tab)
  expect inked_gaps(tab) == wide_gaps().size

  tab.store_file("print/0", inkless_record(1).bytes)
  tab.reload()
  wait_for_flights(tab, 41)
  expect inked_gaps(tab) == 0 and ground_at_gaps(tab) == worn
  expect worn.size.all_below(at => stained[at] != worn[at])
}

test "however long the print is, and in whatever order its flights come, each is on the paper" {
  set_time_limit(120s)
  flights = each(3, 150)
  var numbers = List.filled_by(flights, at => at + 1), rng = random.new(flights)
  rng.shuffle(edit numbers)
  tab = open_match()
  for number in numbers { store_dot(tab, number) }
  fly_without_ink(tab)
  tab.click("Pause")
  expect text_of(tab, ".flights") == "{flights + 1} flights"
  expect missing_dots(tab, :small_print, numbers) == []

  tab.reload()
  tab.click("Enlarge the print")
  wait(1s)
  expect missing_dots(tab, :enlarged_print, numbers) == []
}

test "until play resumes the ink follows the sliders, and a perfect memory leaves none" {
  tab = open_match()
  tab.click("10×")
  wait_for_headline(tab, "Near enough")
  tab.click("Pause")
  expect inked_gaps(tab) == wide_gaps().size
  tab.type("Sharpness of memory", "100")
  tab.type("Wishful thinking", "0")
  expect inked_gaps(tab) == 0
}

test "a new sheet is asked about first, and is then blank" {
  tab = open_match()
  tab.click("10×")
  stained_at_first = stained_gaps(tab)
  fly(tab)
  expect stained_at_first < stained_gaps(tab)
  tab.click("Enlarge the print")
  tab.click("New sheet")
  tab.click("Cancel")
  expect text_of(tab, ".flights") == "1 flight"

  tab.click("New sheet")
  tab.click("Start again")
  expect tab.is_disabled("New sheet")
  expect tab.is_visible("Each flight is listed here once play resumes.")
  tab.click("Close")
  expect inked_gaps(tab) == 0 and stained_gaps(tab) == stained_at_first
}

test "the print's title counts a flight whose ink is wet, but the log doesn't" {
  set_time_limit(120s)
  tab = open_match(seed: 11)
  tab.click("10×")
  for _ in 0..2 { fly(tab) }
  expect text_of(tab, ".flights") == "2 flights"
  wait_for_headline(tab, "Near enough")
  tab.click("Pause")
  expect text_of(tab, ".flights") == "3 flights" and logged_numbers(tab) == "1 2"
}
