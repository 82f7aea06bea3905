import json
import test_tabs { BrowserTab, becomes_true, css, wait }
import ../island/cast { name_of }
import ../layers { Layer }
import ../paint/colours
import ../testing/driving {
  fly, open_flight, open_match, open_with_print, text_of, wait_for_headline,
}
import ../testing/matches { known_flight, waved_flight }
import ../testing/old_records { old_record, record_with_a_stray }
import ../testing/pixels { camera_of, click_at, colour_at, pixel_at }
import ../testing/records { known_record, record_of, record_with_crowd }

with test_tabs

fn figures(tab: BrowserTab) -> Text { text_of(tab, ".layout > header h2, .figures dd") }

const picker = "Player in this flight"

fn told(tab: BrowserTab, selector: Str) -> List<Text> { tab.texts(css("#testimony {selector}")) }

fn marked(tab: BrowserTab) -> List<Text> { told(tab, "li:has(.most) button") }

test "after a reload, a flight opens as it was, whatever the sliders say" {
  set_time_limit(180s)
  tab = open_match(seed: 11)
  tab.click("10×")
  for _ in 0..3 { fly(tab) }
  for is_reloaded in [false, true] {
    if is_reloaded { tab.reload() }
    tab.type("Sharpness of memory", "0")
    tab.type("Wishful thinking", "100")
    open_flight(tab, 1)
    expect figures(tab) == "Flight 1 | 22 | 70% | 30% | 1.1 m | 51 cm nearer"
    expect text_of(tab, ".figures dt")
      == "Players | Memory | Wishing | Average gap | Strikers to goal"
    expect tab.count(css(".not-kept")) == 0
    tab.type(picker, "6 Malia")
    expect told(tab, ".chain button") == ["Malia", "Kelese", "Alopua", "Sione", "Tala", "Lupe"]
    expect told(tab, ".outcome")[0] == "66 cm out"
    expect told(tab, ".first")[0] == "7.1 m from in-law Kelese, recalls 6.1 m"
    expect told(tab, ".moved")[..2] == ["Moved Malia 1.3 m", "Moved Malia 1.1 m"]
    expect marked(tab) == ["Malia"]
    tab.type(picker, "2 Tavita")
    expect marked(tab) == ["Sina"]
  }
}

test "after a reload, a wave is told from the step at which its player is back" {
  set_time_limit(120s)
  tab = open_match(seed: 15)
  tab.click("10×")
  fly(tab)
  tab.reload()
  open_flight(tab, 1)
  expect told(tab, ".wave") == ["A stray's step, when waved onto the pitch"]
  tab.type(picker, "6 Malia")
  rebuilt = told(tab, ".chain > li")
  expect told(tab, ".outcome")[0] == "2.3 m out" and marked(tab) == ["Malia"]
  expect told(tab, ":is(.note, .wave, .moved)")[..3]
    == ["Wished 2.7 m toward the goal", "Waved 1.3 m onto the pitch", "Moved Malia 1.8 m"]

  tab.type("Players back", "9")
  expect told(tab, ".outcome")[0] == "not back yet" and told(tab, ".wave") == []
  tab.type("Players back", "10")
  expect told(tab, ".chain > li") == rebuilt
  wait(250ms)
  on_the_edge = waved_flight().rebuild.returned[9].point()
  expect colour_at(tab, :open_flight, on_the_edge + vec2(0.0, 1.2)) == colours.orange
}

test "a flight from before there were waves keeps its replay and chains, with nobody waved" {
  tab = open_with_print([record_with_a_stray()])
  open_flight(tab, 1)
  tab.type(picker, "1 Katepu")
  expect told(tab, ".outcome") == ["4.4 m out", "1.9 m out"] and told(tab, ".wave") == []
  expect tab.is_visible("Replay")
}

test "a row opens by a click anywhere on it or by the keyboard, and gets the focus back" {
  tab = open_with_print([record_with_crowd(1, 6), record_with_crowd(2, 8)])
  tab.resize(each(1280, 390), 900)
  tab.click("Enlarge the print")
  tab.point_at(css("tbody tr", showing: "Flight 1"), 290.0, 30.0)
  tab.pointer_down()
  tab.pointer_up()
  expect figures(tab).starts_with("Flight 1 | 6 |")
  tab.click("Whole print")

  tab.press_in("Flight 2", "enter")
  expect figures(tab).starts_with("Flight 2 | 8 |")
  tab.press("escape")
  expect figures(tab) == "" and tab.is_focused("Flight 2")
}

test "Earlier and Later stop at the ends, and tell two flights of one number apart" {
  tab = open_with_print([record_with_crowd(1, 6), record_with_crowd(2, 7), record_with_crowd(2, 8)])
  open_flight(tab, 1)
  expect tab.is_disabled("Earlier")
  for shown in ["Flight 2 | 7 |", "Flight 2 | 8 |"] {
    tab.click("Later")
    expect figures(tab).starts_with(shown)
  }

  expect tab.is_disabled("Later")
  tab.store_file("print/3", record_with_crowd(3, 9).bytes)
  expect becomes_true(3s, () => tab.is_enabled("Later"))
  tab.click("Earlier")
  expect figures(tab).starts_with("Flight 2 | 7 |")
}

test "Later follows the print's order however the log is sorted, and the log stays sorted" {
  set_time_limit(180s)
  tab = open_match(seed: 11)
  tab.click("10×")
  for _ in 0..3 { fly(tab) }
  for button in ["Pause", "Enlarge the print", "Average gap"] { tab.click(button) }
  expect text_of(tab, ".row-link") == "Flight 1 | Flight 3 | Flight 2"
  tab.click("Average gap")
  expect text_of(tab, ".row-link") == "Flight 2 | Flight 3 | Flight 1"

  tab.click("Flight 1")
  for number in [2, 3] {
    tab.click("Later")
    expect figures(tab).starts_with("Flight {number} |")
  }

  expect tab.is_disabled("Later")
  tab.click("Whole print")
  expect text_of(tab, ".row-link") == "Flight 2 | Flight 3 | Flight 1"
}

test "a new sheet in another tab closes the flight" {
  set_time_limit(120s)
  tab = open_with_print([record_with_crowd(1, 6)])
  open_flight(tab, 1)
  other = open_match()
  for button in ["Enlarge the print", "New sheet", "Start again"] { other.click(button) }
  expect becomes_true(3s, () => figures(tab) == "")
  expect tab.is_visible("Each flight is listed here once play resumes.")
}

test "flights from before memories were kept open with their ink and figures" {
  set_time_limit(120s)
  tab = open_with_print([old_record(1), old_record(2)])
  tab.click("10×")
  fly(tab)
  open_flight(tab, 1)
  expect tab.count(css(".log .row-link")) == 3
  for number in 1..=2 {
    expect figures(tab) == "Flight {number} | 6 | 40% | 60% | 2.6 m | 4.5 m nearer"
    expect text_of(tab, ".not-kept").contains("memories weren't kept")
      and not tab.is_visible(picker)
    expect not tab.is_visible("Replay") and not tab.is_visible("Players back")
    expect colour_at(tab, :open_flight, vec2(15.0, -4.0)) == ink.inks_of(number)[0]
    tab.click("Later")
    wait(500ms)
  }

  expect figures(tab).starts_with("Flight 3 | 22 |") and tab.count(css(".not-kept")) == 0
}

test "a flight whose memories don't lead to its ink is still readable, and opens with its figures" {
  flight = Impression(known_flight())
  var memories = flight.memories else panic("they're kept")
  memories[3].quirk.first_slip = 500
  tab = open_with_print([json.encode(Impression { ..flight, memories })])
  expect tab.count(css(".unreadable")) == 0
  open_flight(tab, 1)
  expect figures(tab) == "Flight 1 | 22 | 70% | 30% | 1.1 m | 51 cm nearer"
  expect text_of(tab, ".not-kept")
    == "This flight's memories weren't kept, so it has no replay or chains."
}

test "the match holds still, and goes on afterwards with its own player, paused only if it was" {
  set_time_limit(180s)
  was_paused = each(false, true)
  tab = open_with_print([known_record(), record_with_crowd(2, 6)])
  tab.type("Player", "3 Sina")
  tab.click("3×")
  wait_for_headline(tab, "The plane lands")
  if was_paused { tab.click("Pause") }
  tab.click("Enlarge the print")
  before = tab.screen()

  for button in ["Flight 1", "Replay"] { tab.click(button) }
  for player in ["6 Malia", "2 Tavita"] { tab.type(picker, player) }
  wait(5s)

  // Later is disabled by its own click, which leaves nothing with the focus.
  tab.click("Later")
  tab.set_frame_rate(1)
  wait(2m)
  tab.set_frame_rate(4)
  for key in ["p", "escape"] { tab.press(key) }
  expect tab.screen() == before
  expect tab.stored_file("print/0")?.text() == known_record()
  expect becomes_true(4s, () => text_of(tab, ".headline") == "The plane turns") == not was_paused
}

test "each disc chooses its player, and the match's own choice is left alone" {
  set_time_limit(120s)
  (flight, tab) = (known_flight(), open_with_print([known_record()]))
  open_flight(tab, 1)
  for turn, id in flight.order {
    click_at(tab, :open_flight, flight.rebuild.returned[turn].point())
    expect tab.value(picker) == "{id}"
  }

  tab.click("Zoom in")
  wait(1s)
  click_at(tab, :open_flight, flight.rebuild.returned[2].point())
  expect told(tab, ".chain button") == ["Tala", "Lupe"]
  tab.click("Lupe")
  expect told(tab, ".chain button") == ["Lupe"]
  tab.press("escape")
  tab.click("Close")
  expect tab.value("Player") == ""
}

test "a perfect flight is exactly right in every link, and nobody is marked" {
  set_time_limit(120s)
  tab = open_match(seed: 11)
  tab.type("Sharpness of memory", "100")
  tab.type("Wishful thinking", "0")
  tab.click("10×")
  fly(tab)
  tab.type("Sharpness of memory", "20")
  tab.type("Wishful thinking", "80")
  open_flight(tab, 1)
  tab.type(picker, "6 Malia")
  expect told(tab, ".outcome") == List.filled(6, "exactly right") and marked(tab) == []
}

test "Later keeps the chosen player just if they played" {
  tab = open_with_print([record_with_crowd(1, 40), record_with_crowd(2, 6)])
  open_flight(tab, 1)
  tab.type(picker, "20 Timo")
  tab.click("Later")
  expect tab.value(picker) == "" and told(tab, ".chain") == []
  expect tab.count(css(".words optgroup option")) == 6

  tab.click("Earlier")
  expect tab.value("Players back") == "40"
  tab.type(picker, "1 Losa")
  tab.click("Later")
  expect tab.value(picker) == "1" and told(tab, ".summary")[0].starts_with("For flight 2, Losa")
}

test "the slider takes the players back one at a time, and the words follow" {
  tab = open_with_print([known_record()])
  open_flight(tab, 1)
  tab.type(picker, "6 Malia")
  rebuilt = told(tab, ".chain > li")
  expect text_of(tab, ".step").starts_with("22 of 22: Losa measures from ")

  tab.type("Players back", "3")
  expect text_of(tab, ".step") == "3 of 22: Tala measures from Lupe and the fourth stripe."
  expect told(tab, ".outcome") == List<Text>.filled(4, "not back yet") + ["1.9 m out", "61 cm out"]
  expect told(tab, ".moved") == [] and marked(tab) == []

  tab.type("Players back", "11")
  expect told(tab, ".chain > li") == rebuilt
  tab.type("Players back", "0")
  expect text_of(tab, ".step").starts_with("Nobody is back yet.")
}

test "letting the chosen player go leaves the slider where it is" {
  tab = open_with_print([known_record()])
  open_flight(tab, 1)
  tab.type(picker, "6 Malia")
  tab.type("Players back", "12")
  tab.type(picker, "Nobody chosen")
  expect told(tab, ".chain") == []
  expect told(tab, "p")[0]
    == "Each ring is where a player stood, and their disc is where they went back."
  expect tab.value("Players back") == "12"
  expect text_of(tab, ".step") == "12 of 22: Fetu measures from Sione and Moana."

  tab.type("Players back", "22")
  expect text_of(tab, ".step")
    == "22 of 22: Losa measures from Eseta and the tyre marks. Everyone is back."
}

test "a replay can be paused, and ends where the slider does" {
  set_time_limit(120s)
  (flight, tab) = (known_flight(), open_with_print([known_record()]))
  open_flight(tab, 1)
  (opened, losa) = (tab.screen(), flight.rebuild.returned[21].point() + vec2(0.0, 0.65))
  tab.click("Replay")
  expect tab.value("Players back") == "0"
  wait(4s)
  tab.click("Pause the replay")
  wait(5s)
  expect tab.value("Players back") == "1" and text_of(tab, ".step").starts_with("2 of 22: Iakopo")
  expect colour_at(tab, :open_flight, losa) != colours.gold

  tab.click("Resume the replay")
  expect becomes_true(40s, () => tab.value("Players back") == "22")
  wait(250ms)
  expect tab.screen() == opened and colour_at(tab, :open_flight, losa) == colours.gold
}

test "at any zoom, ink opens its flight with its player, and Escape goes back to the same view" {
  set_time_limit(120s)
  (flight, tab) = (known_flight(), open_with_print([known_record()]))
  tab.click("Enlarge the print")
  for _ in 0..each(0, 2) { tab.click("Zoom in") }
  for _ in 0..20 { tab.press_in(css(".gallery .zoomable-frame"), "right") }
  wait(1s)
  view = tab.bounding_box(css(".gallery canvas"))
  click_at(tab, :enlarged_print, flight.rebuild.returned[21].point())
  expect figures(tab).starts_with("Flight 1 |") and told(tab, ".chain button")[0] == "Losa"
  expect told(tab, ".outcome")[0] == "56 cm out" and marked(tab) == ["Okilani"]
  expect told(tab, ".blame:has(.most) .moved") == ["Moved Losa 1.5 m"]

  tab.press("escape")
  expect figures(tab) == "" and tab.bounding_box(css(".gallery canvas")) == view
}

test "bare paper opens nothing, and nor does a drag, even one that ends where it began" {
  set_time_limit(120s)
  (flight, tab) = (known_flight(), open_with_print([known_record()]))
  tab.click("Enlarge the print")
  click_at(tab, :enlarged_print, vec2(-40.0, -20.0))
  expect figures(tab) == ""

  if each(false, true) { tab.click("Zoom in") }
  wait(1s)
  tala = flight.rebuild.returned[2].point()
  (start, sheet) = (pixel_at(tab, :enlarged_print, tala), tab.bounding_box(css(".gallery canvas")))
  window = tab.bounding_box(css(".gallery"))
  for step, away in [0.0, 20.0, 40.0, 20.0, 0.0] {
    tab.point_at(css(".gallery"), sheet.x - window.x + start.x + away, sheet.y - window.y + start.y)
    if step == 0 { tab.pointer_down() }
  }

  tab.pointer_up()
  expect figures(tab) == ""
  wait(2s)
  click_at(tab, :enlarged_print, tala)
  expect told(tab, ".chain button")[0] == "Tala"
}

test "a click finds ink just where the canvas has some" {
  set_time_limit(120s)
  print = [Layer { id: "0", flight: Impression(known_flight()) }]
  tab = open_with_print([known_record()])
  for button in ["Pause", "Enlarge the print"] { tab.click(button) }
  var inked = 0
  for step in 0..240 {
    point = vec2(F64(step % 120) / 4.0 - 32.0, [-4.0, 6.0][step / 120])
    nearby = [vec2(0.15, 0.0), vec2(-0.15, 0.0), vec2(0.0, 0.15), vec2(0.0, -0.15), vec2(0.0, 0.0)]
    hits = nearby.count(offset => picking.ink_at(print, point + offset) is not none)

    // A pixel on the ink's edge could go either way.
    if 0 < hits < 5 { continue }
    colour = colour_at(tab, :enlarged_print, point)
    expect (colour == colours.paper) == (hits == 0)
    inked += hits / 5
  }

  expect inked >= 10
}

test "a tap opens ink too, even an old flight's, which has nobody to choose" {
  tab = open_with_print([known_record(), old_record(2)])
  tab.resize(390, 800)
  tab.click("Enlarge the print")
  pixel = pixel_at(tab, :enlarged_print, vec2(17.05, -3.16))
  tab.finger_down(css(".gallery canvas"), pixel.x, pixel.y)
  tab.finger_up()
  expect figures(tab).starts_with("Flight 2 | 6 |") and tab.count(css(".not-kept")) == 1
}

test "on any screen, a chain's lines are in view with its words, however far those are scrolled" {
  set_time_limit(120s)
  flight = known_flight()
  tab = open_with_print([record_of(flight, 1000)])
  open_flight(tab, 1000)
  tab.type(picker, "2 Tavita")
  names = told(tab, ".chain button")
  for (width, height) in [(1280, 800), (390, 750), (340, 640), (667, 375), (768, 1024)] {
    tab.resize(width, height)
    wait(1s)
    tab.scroll_by(css("#testimony"), 0.0, 2000.0)
    (paper, words) = (tab.bounding_box(css(".paper")), tab.bounding_box(css("#testimony")))
    expect not paper.overlaps(words) and words.height >= 160.0
    expect [paper, words].all(box => box.y >= 0.0 and box.y + box.height <= F64(height) + 0.5)
    expect not tab.overflows_horizontally(css(".layout, .layout > *, #testimony"))

    // It's no smaller than the island is on a phone, at six pixels to the metre.
    sheet = tab.bounding_box(css("#flight"))
    expect camera_of(tab, :open_flight).scale >= 6.0
    for turn, id in flight.order {
      if not names.has(name_of(id)) { continue }
      at = pixel_at(tab, :open_flight, flight.rebuild.returned[turn].point())
        + vec2(sheet.x - paper.x, sheet.y - paper.y)
      expect 20.0 < at.x < paper.width - 20.0 and 20.0 < at.y < paper.height - 50.0
    }
  }
}

test "another tab's flight that comes while one is open is on the paper afterward, and opens" {
  tab = open_with_print([known_record()])
  open_flight(tab, 1)
  tab.store_file("print/1", old_record(1).bytes)
  expect becomes_true(3s, () => tab.is_enabled("Later"))
  (drop, its_ink) = (vec2(15.0, -4.0), ink.inks_of(1)[0])
  expect colour_at(tab, :open_flight, drop) == colours.paper

  tab.click("Whole print")
  expect colour_at(tab, :enlarged_print, drop) == its_ink
  click_at(tab, :enlarged_print, drop)
  expect figures(tab).starts_with("Flight 1 | 6 |")
}

test "an open flight survives being used at random" {
  set_time_limit(120s)
  tab = open_with_print([record_with_crowd(1, 40), old_record(2), record_with_crowd(3, 6)])
  open_flight(tab, 1)
  tab.run_random_steps(40)
}
