import json
import math
import random
import test_tabs { BrowserTab, becomes_true, css, role, wait }
import vectors { vec2 }
import ../commentary { length }
import ../island/flight { Flight }
import ../island/impression { Gap, Impression, Shift }
import ../memory/recall { perfect }
import ../memory/spot { Point, Spot }
import ../paint/colours
import ../testing/driving {
  fly, fly_at, logged_numbers, open_match, open_with_print, read_log, save_picture,
  set_quick_controls, start_new_sheet, text_of, wait_for_flights, wait_for_headline,
}
import ../testing/matches { first_flight, known_flight, twin_at }
import ../testing/old_records { old_record }
import ../testing/pixels { PageCanvas, colour_at }
import ../testing/records { record_of }

with test_tabs

const bare_paper = "#fffdf7"

// The middle of each gap of over two metres that the first flight leaves, off the painted stripes.
fn wide_gaps() -> List<Point> {
  rebuild = first_flight(7).rebuild
  List
    .filled_by(rebuild.size(), turn => Size(turn))
    .filter(turn => rebuild.gap(turn) > 2.0)
    .map(turn => rebuild.web.stood[turn].point().mix(rebuild.returned[turn].point(), 0.5))
    .filter(point => 1.0 < point.y.abs() < 14.0)
}

fn inked_gaps(tab: BrowserTab) -> Int {
  wide_gaps().count(gap => colour_at(tab, :small_print, gap) != bare_paper)
}

fn stained_gaps(tab: BrowserTab) -> Int {
  wide_gaps().count(gap => colour_at(tab, :backdrop, gap) != colours.tarmac)
}

test "the gaps fill with colour, which stays for the next flight" {
  tab = open_match()
  expect text_of(tab, ".flights") == "Blank until a plane has been"
  expect wide_gaps().size >= 3 and inked_gaps(tab) == 0
  tab.click("10×")
  for title in ["1 flight", "2 flights"] {
    fly(tab)
    expect text_of(tab, ".flights") == title and inked_gaps(tab) == wide_gaps().size
  }
}

test "a reload keeps the print" {
  tab = open_match()
  tab.click("10×")
  fly(tab)
  tab.reload()
  wait_for_flights(tab, 1)
  expect inked_gaps(tab) == wide_gaps().size
}

type Leaving = reload | close | go_back | reload_in_flight

test "however the page is left, its log is the same afterward, and the next flight is added to it" {
  set_time_limit(120s)
  var tab = open_match(), log = List<Text>()
  for at, leaving in Leaving.all {
    fly_at(tab, 10 * at)
    grown = read_log(tab)
    expect grown.size == at + 1 and grown[..at] == log
    expect grown[at].starts_with("Flight {at + 1} 6 {10 * at}% ")
    log = grown

    match leaving {
      :reload => tab.reload()
      :close => {
        tab.close()
        tab = open_match()
      }
      :go_back => {
        tab.visit("/?match=8")
        tab.back()
      }
      :reload_in_flight => {
        wait_for_headline(tab, "Where were we?")
        tab.reload()
      }
    }

    wait(1s)
    expect read_log(tab) == log
  }
}

test "two tabs that play at once both add to the print, and a new sheet in one is new in both" {
  set_time_limit(120s)
  tabs = [open_match(), open_match()]
  for at, tab in tabs { set_quick_controls(tab, 10 * at) }
  fly(tabs[0])
  wait_for_headline(tabs[1], "The match is on")
  for tab in tabs { tab.click("Pause") }
  for tab in tabs {
    wait_for_flights(tab, 2)
    expect [" 6 0% ", " 6 10% "].all(flown => read_log(tab).any(row => row.contains(flown)))
  }

  for button in ["Enlarge the print", "New sheet", "Start again"] { tabs[0].click(button) }
  expect becomes_true(3s, () => text_of(tabs[1], ".flights") == "Blank until a plane has been")
  tabs[0].reload()
  wait(1s)
  expect read_log(tabs[0]) == []
}

// Nothing covers the last turn's drop, so it has its flight's own ink for that player's team.
fn has_ink_of(tab: BrowserTab, flight: Flight, number: Int) -> Bool {
  gap = Impression(flight).gaps.last() else panic("someone played")
  colour_at(tab, :small_print, gap.player.to.point()) == ink.inks_of(number)[Int(gap.team)]
}

test "a flight that's paused while another tab plays on goes after that tab's flights" {
  set_time_limit(180s)
  tab = open_match(seed: 11)
  tab.click("10×")
  wait_for_headline(tab, "The plane lands")
  tab.click("Pause")
  tab.type("Player", "6 Malia")

  other = open_match(seed: 15)
  other.type("Sharpness of memory", "50")
  other.click("10×")
  for _ in 0..5 { fly(other) }
  other.click("Pause")
  wait(1s)
  expect text_of(tab, ".detail") == "Flight 6 has the runway to itself."
  expect text_of(tab, ".summary").starts_with("For flight 6, Malia")

  tab.click("Play")
  wait_for_headline(tab, "Near enough")
  expect has_ink_of(tab, known_flight(), 6)
  wait_for_headline(tab, "The match is on")
  tab.click("Pause")
  wait(1s)
  expect has_ink_of(tab, known_flight(), 6)
  expect [tab, other].all(it => logged_numbers(it) == "1 2 3 4 5 6")
  expect read_log(tab)[5] == "Flight 6 22 70% 30% 1.1 m 51 cm nearer"
}

test "a new sheet begins at flight 1, even if that flight's plane is already in" {
  set_time_limit(180s)
  tab = open_match(seed: 11)
  tab.click("10×")
  for _ in 0..3 { fly(tab) }
  if each(false, true) { wait_for_headline(tab, "The plane lands") }
  start_new_sheet(tab)
  fly(tab)
  expect read_log(tab) == ["Flight 1 22 70% 30% 1.3 m 1.5 m nearer"]
}

test "wet ink changes its colours with its number, even while the match is paused" {
  set_time_limit(120s)
  tab = open_match(seed: 11)
  tab.click("10×")
  wait_for_headline(tab, "Near enough")
  tab.click("Pause")
  expect has_ink_of(tab, known_flight(), 1)
  tab.store_file("print/a", old_record(3).bytes)
  expect becomes_true(3s, () => has_ink_of(tab, known_flight(), 4))
  start_new_sheet(tab)
  expect has_ink_of(tab, known_flight(), 1)
}

test "flights that were saved with one number keep it, and their order and colours" {
  set_time_limit(120s)
  tab = open_match()
  for id, number in [1, 1, 2, 3, 4, 5] {
    tab.store_file("print/{9 - id}", record_of(first_flight(id), number).bytes)
  }

  tab.reload()
  wait_for_flights(tab, 6)
  log = read_log(tab)
  for row, seed in [1, 0, 2, 3, 4, 5] {
    expect log[row].contains("% {length(first_flight(seed).average_gap())} ")
  }

  expect has_ink_of(tab, first_flight(5), 5)
  fly_at(tab, 50)
  expect logged_numbers(tab) == "1 1 2 3 4 5 6" and read_log(tab)[..6] == log
}

fn starts_of_rows(tab: BrowserTab) -> List<Text> {
  read_log(tab).map(row => row.words().list()[..4].join(" "))
}

type Step = fly_to_the_plane | finish_flight | new_sheet | reload

// The model is the start of each row in the log, in the order that the flights finished. Each step
// has its own sharpness, by which its flight is known.
test "whatever two tabs do in turn, their logs count up from 1 in the order that flights finished" {
  set_time_limit(240s)
  var rng = random.new(each(1, 2)), model = List<Text>(), has_plane = [false, false]
  tabs = [open_match(), open_match()]
  for tab in tabs { tab.click("Pause") }

  // Each tab takes every kind of step, and most of the steps are flights.
  kinds = Step.all[..] + [Step.fly_to_the_plane, :finish_flight, :finish_flight]
  var steps = kinds.flat_map(kind => [(0, kind), (1, kind)])
  rng.shuffle(edit steps)
  for sharpness, (at, step) in steps {
    tab = tabs[at]
    set_quick_controls(tab, sharpness)
    match step {
      :fly_to_the_plane => if not has_plane[at] {
        tab.click("Sound the siren")
        wait_for_headline(tab, "The plane lands")
        has_plane[at] = true
      }
      :finish_flight => {
        tab.click("Play")
        fly(tab)
        has_plane[at] = false
        model.push("Flight {model.size + 1} 6 {sharpness}%")
      }
      :new_sheet => if not model.is_empty() {
        expect starts_of_rows(tab) == model
        start_new_sheet(tab)
        model = []
      }
      :reload => {
        tab.reload()
        has_plane[at] = false
      }
    }

    if tab.is_visible(role(:button, "Pause")) { tab.click("Pause") }
    wait(500ms)
    for other in 0..2 {
      if not has_plane[other] { continue }
      expect text_of(tabs[other], ".detail") == "Flight {model.size + 1} has the runway to itself."
    }
  }

  expect tabs.all(tab => starts_of_rows(tab) == model)
}

test "the print still builds if the browser won't save it, or what it saved is damaged" {
  set_time_limit(120s)
  tab = open_match()
  is_full = each(true, false)
  if is_full {
    tab.set_storage_full(true)
  } else {
    tab.store_file("print/torn", `{"number":1,"gaps":[`.bytes)
    tab.reload()
  }

  for sharpness in [10, 20] { fly_at(tab, sharpness) }
  wait(250ms)
  expect tab.screen().contains("couldn't be saved") == is_full
  expect read_log(tab).map(row => row.first_bytes(14)) == ["Flight 1 6 10%", "Flight 2 6 20%"]
}

// What's said beside the small print, which has to be said beside the enlarged one too.
fn notice(tab: BrowserTab) -> Text {
  small = text_of(tab, "aside > section .unreadable")
  tab.click("Enlarge the print")
  expect text_of(tab, ".gallery .unreadable") == small
  tab.click("Close")
  small
}

test "a flight that's cut short is told of, and stays saved until a new sheet is agreed to" {
  set_time_limit(120s)
  (tab, torn) = (open_match(), old_record(2).first_bytes(300))
  for number in 1..=6 { tab.store_file("print/{number}", old_record(number).bytes) }
  tab.store_file("print/2", torn.bytes)
  tab.reload()
  wait_for_flights(tab, 5)
  expect notice(tab) == "1 saved flight couldn't be read"
  fly_at(tab, 50)
  tab.click("Pause")
  expect logged_numbers(tab) == "1 3 4 5 6 7"

  for button in ["Enlarge the print", "New sheet", "Cancel", "Close"] { tab.click(button) }
  expect notice(tab) == "1 saved flight couldn't be read"
  expect tab.stored_file("print/2")?.text() == torn

  start_new_sheet(tab)
  expect notice(tab) == ""
  tab.reload()
  wait(1s)
  expect notice(tab) == "" and tab.stored_file("print/2") is none
}

test "with only damaged flights the paper is blank, and a new sheet clears them in every tab" {
  set_time_limit(120s)
  tabs = [open_match(), open_match()]
  for id in ["a", "b"] {
    tabs[0].store_file("print/{id}", old_record(9).first_bytes(300).bytes)
  }

  tabs[0].reload()
  wait(1s)
  for tab in tabs {
    expect text_of(tab, ".flights") == "Blank until a plane has been"
    expect notice(tab) == "2 saved flights couldn't be read"
  }

  start_new_sheet(tabs[0])
  wait(1s)
  expect tabs.all(tab => notice(tab) == "")
}

type Damage = spared | cut | emptied | overwritten | not_text | field_lost | out_of_range

fn damaged(record: Str, damage: Damage, edit rng: random.Rng) -> List<u8> {
  var bytes = Text(record).into_bytes()
  at = rng.below(bytes.size)
  match damage {
    :spared => {}
    :cut => bytes.truncate(at)
    :emptied => bytes.clear()
    :overwritten => bytes[at] = u8(32 + rng.below(95))
    :not_text => bytes[at] = 0xff
    :field_lost => return record.replace(`"gaps"`, `"gasp"`).into_bytes()
    :out_of_range => return record.replace(`"number":`, `"number":-`).into_bytes()
  }

  bytes
}

// An overwritten byte may leave a flight readable.
test "however flights are damaged, each is counted once, and only a new sheet touches any" {
  set_time_limit(180s)
  was_open = each(false, true)
  var rng = random.new(if was_open { 1 } else { 2 }), saved = List<List<u8>>(), readable = 0
  tab = open_match()
  for at in 0..4 * Damage.all.size {
    record = record_of(known_flight(), at + 1)
    bytes = damaged(record, Damage.all[at % Damage.all.size], edit rng)
    if bytes.utf8() is some(text) and json.try_decode<Impression>(text) is not none {
      readable += 1
    }

    if was_open { tab.store_file("print/{at}", record.bytes) }
    tab.store_file("print/{at}", bytes)
    saved.push(bytes)
  }

  if not was_open { tab.reload() }
  fly_at(tab, 50)
  tab.click("Pause")
  expect text_of(tab, ".flights") == "{readable + 1} flights"
  expect notice(tab) == "{saved.size - readable} saved flights couldn't be read"
  for at, bytes in saved { expect tab.stored_file("print/{at}")?.body == bytes }

  start_new_sheet(tab)
  wait(500ms)
  for at in 0..saved.size { expect tab.stored_file("print/{at}") is none }
}

test "a sound print is never said to be damaged, as it loads, grows or is erased" {
  set_time_limit(120s)
  tab = open_match()
  always(
    () => not tab.has_text(css("body"), "couldn't be read"),
    () => {
      for number in 1..=3 { tab.store_file("print/{number}", old_record(number).bytes) }
      tab.reload()
      fly_at(tab, 50)
      expect logged_numbers(tab) == "1 2 3 4"
      start_new_sheet(tab)
      wait(500ms)
    },
  )
}

// The flight that has the wide gaps, as a perfect memory would have left it.
fn inkless_record(number: Int) -> Text {
  var flight = first_flight(7)
  flight.rethink(perfect)
  record_of(flight, number)
}

// Only the first of them has left any ink.
fn forty_records() -> List<Text> {
  [record_of(first_flight(7), 1)] + List.filled_by(39, at => inkless_record(at + 2))
}

fn fly_without_ink(tab: BrowserTab) {
  tab.type("Wishful thinking", "0")
  fly_at(tab, 100)
}

test "the forty-first flight doesn't rub out the first" {
  set_time_limit(120s)
  tab = open_with_print(forty_records())
  expect becomes_true(3s, () => inked_gaps(tab) == wide_gaps().size)
  fly_without_ink(tab)
  expect inked_gaps(tab) == wide_gaps().size and text_of(tab, ".flights") == "41 flights"
}

fn ground_at_gaps(tab: BrowserTab) -> List<Text> {
  wide_gaps().map(gap => colour_at(tab, :backdrop, gap))
}

test "ink wears off the ground after forty more flights, though the print still has it" {
  set_time_limit(120s)
  tab = open_with_print(forty_records())
  tab.click("Pause")
  stained = ground_at_gaps(tab)
  tab.store_file("print/40", inkless_record(41).bytes)
  wait_for_flights(tab, 41)
  worn = ground_at_gaps(tab)
  expect inked_gaps(tab) == wide_gaps().size

  tab.store_file("print/0", inkless_record(1).bytes)
  tab.reload()
  wait_for_flights(tab, 41)
  expect inked_gaps(tab) == 0 and ground_at_gaps(tab) == worn
  expect worn.size.all_below(at => stained[at] != worn[at])
}

fn dot_of(number: Int) -> Spot {
  Spot { x: number % 25 * 300 - 3600, y: number / 25 * 200 - 1300 }
}

// Saves a flight, as another tab would, whose ink is one dot that no other flight covers.
fn store_dot(tab: BrowserTab, number: Int) {
  to = dot_of(number)
  shift = Shift { from: Spot { ..to, x: to.x - 150 }, to }
  gaps = [Gap { team: :hibiscus, player: shift, first: shift, second: shift }]
  flight = Impression { number, mind: perfect, gaps, average_gap: 1.5, strikers_gain: 0.0 }
  tab.store_file("print/{number}", json.encode(flight).bytes)
}

fn missing_dots(tab: BrowserTab, canvas: PageCanvas, numbers: [Int]) -> List<Int> {
  numbers.filter(number => colour_at(tab, canvas, dot_of(number).point()) != ink.inks_of(number)[0])
}

test "however long the print is, and in whatever order its flights come, each is on the paper" {
  set_time_limit(120s)
  flights = each(3, 150)
  var numbers = List.filled_by(flights, at => at + 1), rng = random.new(flights)
  rng.shuffle(edit numbers)
  tab = open_match()
  for number in numbers { store_dot(tab, number) }
  fly_without_ink(tab)
  tab.click("Pause")
  expect text_of(tab, ".flights") == "{flights + 1} flights"
  expect missing_dots(tab, :small_print, numbers) == []

  tab.reload()
  tab.click("Enlarge the print")
  wait(1s)
  expect missing_dots(tab, :enlarged_print, numbers) == []
}

test "until play resumes the ink follows the sliders, and a perfect memory leaves none" {
  tab = open_match()
  tab.click("10×")
  wait_for_headline(tab, "Near enough")
  tab.click("Pause")
  expect inked_gaps(tab) == wide_gaps().size
  tab.type("Sharpness of memory", "100")
  tab.type("Wishful thinking", "0")
  expect inked_gaps(tab) == 0
}

test "the log has each flight's settings and figures" {
  tab = open_match()
  tab.click("10×")
  fly(tab)
  for (slider, to) in [("Crowd", "8"), ("Sharpness of memory", "100"), ("Wishful thinking", "0")] {
    tab.type(slider, to)
  }

  fly(tab)
  tab.click("Enlarge the print")

  // The first flight's figures are measured here from the discs, before and after.
  (before, after) = (twin_at(:remembering).airfield, twin_at(:admiring).airfield)
  gap = math.sum(List.filled_by(22, id => (after.at(id) - before.at(id)).length())) / 22.0
  strikers: List<(Size, F64)> = [
    (4, 34.0), (10, 34.0), (16, 34.0), (5, -34.0), (11, -34.0), (17, -34.0),
  ]
  gain = math.sum_of(strikers, ((id, x)) => {
    (before.at(id) - vec2(x, 0.0)).length() - (after.at(id) - vec2(x, 0.0)).length()
  }) / 6.0

  expect tab.texts(css("tbody tr", showing: "%")) == [
    "Flight 1 22 70% 30% {gap.to_fixed(1)} m {gain.to_fixed(1)} m nearer",
    "Flight 2 8 100% 0% 0 cm no nearer",
  ]
}

test "a new sheet is asked about first, and is then blank" {
  tab = open_match()
  tab.click("10×")
  stained_at_first = stained_gaps(tab)
  fly(tab)
  expect stained_at_first < stained_gaps(tab)
  tab.click("Enlarge the print")
  tab.click("New sheet")
  tab.click("Cancel")
  expect text_of(tab, ".flights") == "1 flight"

  tab.click("New sheet")
  tab.click("Start again")
  expect tab.is_disabled("New sheet")
  expect tab.is_visible("Each flight is listed here once play resumes.")
  tab.click("Close")
  expect inked_gaps(tab) == 0 and stained_gaps(tab) == stained_at_first
}

test "the print's title counts a flight whose ink is wet, but the log doesn't" {
  set_time_limit(120s)
  tab = open_match(seed: 11)
  tab.click("10×")
  for _ in 0..2 { fly(tab) }
  expect text_of(tab, ".flights") == "2 flights"
  wait_for_headline(tab, "Near enough")
  tab.click("Pause")
  expect text_of(tab, ".flights") == "3 flights" and logged_numbers(tab) == "1 2"
}

test "the print is saved as a large picture" {
  tab = open_match()
  tab.click("Enlarge the print")
  picture = save_picture(tab, ".gallery")
  expect picture.name == "where-we-were-standing.png" and picture.body[1..4] == "PNG".bytes
  expect picture.body.be32(16) == 3360 and picture.body.be32(20) == 1840
}

test "the saved picture has a flight's ink, which looks the same wet or dry" {
  set_time_limit(120s)
  tab = open_match()
  tab.type("Wishful thinking", "0")
  set_quick_controls(tab, 100)
  wait_for_headline(tab, "Exactly here")
  tab.click("Pause")
  tab.click("Enlarge the print")
  bare = save_picture(tab, ".gallery").body
  tab.click("Close")

  tab.type("Sharpness of memory", "0")
  tab.click("Enlarge the print")
  wet = save_picture(tab, ".gallery").body
  tab.click("Close")

  tab.click("Play")
  wait_for_headline(tab, "The match is on")
  tab.click("Pause")
  tab.click("Enlarge the print")
  expect wet != bare and save_picture(tab, ".gallery").body == wet
}

test "the log's last column stands clear of the table's edge" {
  tab = open_with_print([record_of(first_flight(7), 1)])
  tab.click("Enlarge the print")
  (row, label) = (tab.bounding_box(css("thead tr")), tab.bounding_box(css("th:last-child button")))
  expect row.x + row.width - (label.x + label.width) >= 8.0
}
