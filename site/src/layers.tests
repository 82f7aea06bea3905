// A flight's number and its place in the print, as the page shows them.
import random
import test_tabs { BrowserTab, becomes_true, role, wait }
import ./island/flight { Flight }
import ./island/impression { Impression }
import ./paint/ink
import ./testing/driving {
  fly, fly_at, logged_numbers, open_match, read_log, set_quick_controls, start_new_sheet, text_of,
  wait_for_flights, wait_for_headline,
}
import ./testing/matches { first_flight, known_flight }
import ./testing/old_records { old_record }
import ./testing/pixels { colour_at }
import ./testing/records { record_of }
import ./words/phrases { length }

with test_tabs

// Nothing covers the last turn's drop, so it has its flight's own ink for that player's team.
fn has_ink_of(tab: BrowserTab, flight: Flight, number: Int) -> Bool {
  gap = Impression(flight).gaps.last() else panic("someone played")
  colour_at(tab, :small_print, gap.player.to.point()) == ink.inks_of(number)[Int(gap.team)]
}

fn starts_of_rows(tab: BrowserTab) -> List<Text> {
  read_log(tab).map(row => row.words().list()[..4].join(" "))
}

type Step = fly_to_the_plane | finish_flight | new_sheet | reload

test "a flight that's paused while another tab plays on goes after that tab's flights" {
  set_time_limit(180s)
  tab = open_match(seed: 11)
  tab.click("10×")
  wait_for_headline(tab, "The plane lands")
  tab.click("Pause")
  tab.type("Player", "6 Malia")

  other = open_match(seed: 15)
  other.type("Sharpness of memory", "50")
  other.click("10×")
  for _ in 0..5 { fly(other) }
  other.click("Pause")
  wait(1s)
  expect text_of(tab, ".detail") == "Flight 6 has the runway to itself."
  expect text_of(tab, ".summary").starts_with("For flight 6, Malia")

  tab.click("Play")
  wait_for_headline(tab, "Near enough")
  expect has_ink_of(tab, known_flight(), 6)
  wait_for_headline(tab, "The match is on")
  tab.click("Pause")
  wait(1s)
  expect has_ink_of(tab, known_flight(), 6)
  expect [tab, other].all(it => logged_numbers(it) == "1 2 3 4 5 6")
  expect read_log(tab)[5] == "Flight 6 22 70% 30% 1.1 m 51 cm nearer"
}

test "a new sheet begins at flight 1, even if that flight's plane is already in" {
  set_time_limit(180s)
  tab = open_match(seed: 11)
  tab.click("10×")
  for _ in 0..3 { fly(tab) }
  if each(false, true) { wait_for_headline(tab, "The plane lands") }
  start_new_sheet(tab)
  fly(tab)
  expect read_log(tab) == ["Flight 1 22 70% 30% 1.3 m 1.5 m nearer"]
}

test "wet ink changes its colours with its number, even while the match is paused" {
  set_time_limit(120s)
  tab = open_match(seed: 11)
  tab.click("10×")
  wait_for_headline(tab, "Near enough")
  tab.click("Pause")
  expect has_ink_of(tab, known_flight(), 1)
  tab.store_file("print/a", old_record(3).bytes)
  expect becomes_true(3s, () => has_ink_of(tab, known_flight(), 4))
  start_new_sheet(tab)
  expect has_ink_of(tab, known_flight(), 1)
}

test "flights that were saved with one number keep it, and their order and colours" {
  set_time_limit(120s)
  tab = open_match()
  for id, number in [1, 1, 2, 3, 4, 5] {
    tab.store_file("print/{9 - id}", record_of(first_flight(id), number).bytes)
  }

  tab.reload()
  wait_for_flights(tab, 6)
  log = read_log(tab)
  for row, seed in [1, 0, 2, 3, 4, 5] {
    expect log[row].contains("% {length(first_flight(seed).average_gap())} ")
  }

  expect has_ink_of(tab, first_flight(5), 5)
  fly_at(tab, 50)
  expect logged_numbers(tab) == "1 1 2 3 4 5 6" and read_log(tab)[..6] == log
}

// The model is the start of each row in the log, in the order that the flights finished. Each step
// has its own sharpness, by which its flight is known.
test "whatever two tabs do in turn, their logs count up from 1 in the order that flights finished" {
  set_time_limit(240s)
  var rng = random.new(each(1, 2)), model = List<Text>(), has_plane = [false, false]
  tabs = [open_match(), open_match()]
  for tab in tabs { tab.click("Pause") }

  // Each tab takes every kind of step, and most of the steps are flights.
  kinds = Step.all[..] + [Step.fly_to_the_plane, :finish_flight, :finish_flight]
  var steps = kinds.flat_map(kind => [(0, kind), (1, kind)])
  rng.shuffle(edit steps)
  for sharpness, (at, step) in steps {
    tab = tabs[at]
    set_quick_controls(tab, sharpness)
    match step {
      :fly_to_the_plane => if not has_plane[at] {
        tab.click("Sound the siren")
        wait_for_headline(tab, "The plane lands")
        has_plane[at] = true
      }
      :finish_flight => {
        tab.click("Play")
        fly(tab)
        has_plane[at] = false
        model.push("Flight {model.size + 1} 6 {sharpness}%")
      }
      :new_sheet => if not model.is_empty() {
        expect starts_of_rows(tab) == model
        start_new_sheet(tab)
        model = []
      }
      :reload => {
        tab.reload()
        has_plane[at] = false
      }
    }

    if tab.is_visible(role(:button, "Pause")) { tab.click("Pause") }
    wait(500ms)
    for other in 0..2 {
      if not has_plane[other] { continue }
      expect text_of(tabs[other], ".detail") == "Flight {model.size + 1} has the runway to itself."
    }
  }

  expect tabs.all(tab => starts_of_rows(tab) == model)
}
