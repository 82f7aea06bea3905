import test_tabs { css, open_blank_tab, wait }
import ./island/cast
import ./testing/driving { fly, open_match, pause_level_with, text_of, wait_for_headline }
import ./testing/matches { twin_at }

with test_tabs

test "left alone, the page tells the story of a flight" {
  set_time_limit(120s)
  tab = open_match()
  expect text_of(tab, ".detail") == "The siren goes in 6 s."
  expect text_of(tab, ".score span") == "Hibiscus 0 | Frangipani 0"
  wait_for_headline(tab, "The siren!")
  wait_for_headline(tab, "Everyone off")
  expect text_of(tab, ".detail")
    == "The plane circles. Still on the runway: 22 people, the ball, 2 goals, 3 dogs, 3 bicycles."
  wait(5.5s)
  expect text_of(tab, ".detail") == "The plane circles. Still on the runway: 1 dog."
  for leg in ["lands", "turns", "leaves"] { wait_for_headline(tab, "The plane {leg}") }
  for headline in ["All clear", "Where were we?", "Near enough", "The match is on"] {
    wait_for_headline(tab, headline)
  }
}

test "with perfect memory and no wishing everyone returns exactly, and with less they don't" {
  tab = open_match()
  tab.click("10×")
  tab.type("Sharpness of memory", "100")
  tab.type("Wishful thinking", "0")
  wait_for_headline(tab, "Exactly here")
  tab.click("Pause")
  expect text_of(tab, ".detail") == "Everyone is exactly where they were standing."

  (slider, percent) = each(("Sharpness of memory", "99"), ("Wishful thinking", "1"))
  tab.type(slider, percent)
  expect text_of(tab, ".headline") == "Near enough"
}

test "the crowd changes at once in play, and otherwise waits for the restart" {
  tab = open_match()
  tab.type("Crowd", "7")
  expect tab.is_visible("4 against 3")
  tab.click("Sound the siren")
  tab.type("Crowd", "40")
  expect tab.is_visible("40 players") and tab.is_visible("Once play resumes")

  tab.click("10×")
  wait_for_headline(tab, "Where were we?")
  expect text_of(tab, ".detail").starts_with("1 of 7: ")
  wait_for_headline(tab, "The match is on")
  expect tab.is_visible("20 against 20")
}

test "each slider's hint changes at its own steps" {
  tab = open_match()
  for (slider, percents, hint) in [
    ("Sharpness of memory", (100, 100), "Perfect, to the centimetre"),
    ("Sharpness of memory", (99, 85), "Sharp as coral"),
    ("Sharpness of memory", (84, 55), "Give or take a stride"),
    ("Sharpness of memory", (54, 25), "Somewhere around here"),
    ("Sharpness of memory", (24, 0), "Was there a match?"),
    ("Wishful thinking", (0, 0), "Honest to a fault"),
    ("Wishful thinking", (1, 39), "A hopeful shuffle"),
    ("Wishful thinking", (40, 74), "Surely I was further up"),
    ("Wishful thinking", (75, 100), "I was through on goal"),
  ] {
    for percent in [percents.0, percents.1] {
      tab.type(slider, "{percent}")
      expect text_of(tab, "[aria-label='{slider}'] + small") == hint
    }
  }
}

test "an address whose match isn't a number starts one as usual" {
  tab = open_blank_tab()
  tab.visit("/?match={each("abc", "", "99999999999999999999")}")
  expect text_of(tab, ".headline, .detail") == "The match is on | The siren goes in 6 s."
}

test "a pause stops the clock, and the siren starts it again but can't be sounded twice" {
  tab = open_match()
  tab.click("Pause")
  wait(10s)
  expect text_of(tab, ".detail") == "The siren goes in 6 s."
  tab.click("Sound the siren")
  expect tab.is_disabled("Sound the siren")
  wait(5s)
  expect text_of(tab, ".headline") == "Everyone off"
}

test "for someone who asks for less motion, the page starts paused" {
  tab = open_blank_tab()
  tab.set_reduced_motion(true)
  tab.visit("/")
  expect tab.is_visible("Play")
}

test "the keys sound the siren, pause and let a player go" {
  tab = open_match()
  tab.press("s")
  expect text_of(tab, ".headline") == "The siren!"
  tab.press("p")
  tab.press("s")
  expect tab.is_visible("Play")

  tab.type("Player", "3 Sina")
  expect tab.count(css(".chain")) == 1
  tab.press("escape")
  expect tab.count(css(".chain")) == 0
}

test "P pauses straight after a player is picked from the list" {
  tab = open_match()
  tab.type("Player", "3 Sina")
  expect tab.is_focused("Player")
  tab.press("p")
  expect tab.is_visible("Play")
}

test "a long press of P pauses once, and the next press plays" {
  tab = open_match()
  tab.key_down("p")
  for _ in 0..5 {
    tab.key_repeat("p")
    expect tab.is_visible("Play")
  }

  tab.key_up("p")
  wait(10s)
  expect text_of(tab, ".detail") == "The siren goes in 6 s."
  tab.press("p")
  wait_for_headline(tab, "The siren!")
}

// By the time of the repeat, a fresh press of any of these would have something to do.
test "a shortcut acts once, however long it's held" {
  set_time_limit(120s)
  (tab, key) = (open_match(), each("s", "p", "escape"))
  tab.key_down(key)
  if key == "p" { tab.click("Play") }
  tab.click("10×")
  fly(tab)
  tab.type("Player", "3 Sina")
  before = tab.screen()
  tab.key_repeat(key)
  expect tab.screen() == before

  tab.key_up(key)
  tab.press(key)
  expect tab.screen() != before
}

test "a key is heard wherever Tab can put the focus" {
  tab = open_match()
  var has_met_list = false
  for stop in 0..tab.count(css("button, input, select, textarea, a, [tabindex]")) {
    tab.press("tab")
    tab.press("p")
    expect tab.is_visible(if stop % 2 == 0 { "Play" } else { "Pause" })
    if tab.is_focused("Player") { has_met_list = true }
  }

  expect has_met_list and tab.value("Player") == ""
}

test "nothing spills sideways, on a phone or a small laptop" {
  tab = open_match()
  width = each(340, 700, 1000)
  tab.resize(width, 700)

  // In one column, the island and the aside have no boxes of their own.
  columns = if width == 1000 { ".island, aside" } else { "main, .island > *, aside > section" }
  tab.click("10×")
  tab.type("Player", "1 Katepu")
  for headline in ["The plane leaves", "Near enough"] {
    wait_for_headline(tab, headline)
    expect not tab.overflows_horizontally(css("html, {columns}"))
  }
}

test "the longest verdict fits beside the score on a phone" {
  tab = open_match()
  tab.resize(340, 700)
  tab.type("Sharpness of memory", "0")
  tab.type("Wishful thinking", "100")
  tab.click("10×")
  wait_for_headline(tab, "Somewhere about here")
  expect not tab.overflows_horizontally(css("html, .caption, .headline, .score"))
}

test "the scoreboard has each team's goals" {
  set_time_limit(120s)
  var twin = twin_at(:playing)
  while twin.football.scorers is none { twin.advance() }
  tab = open_match()
  pause_level_with(tab, edit twin)
  expected = if twin.airfield.at(cast.ball).x > 0.0 {
    ("Goal for Hibiscus!", "Hibiscus 1 | Frangipani 0")
  } else {
    ("Goal for Frangipani!", "Hibiscus 0 | Frangipani 1")
  }

  expect (text_of(tab, ".headline"), text_of(tab, ".score span")) == expected
}

test "the page survives being used at random" {
  set_time_limit(120s)
  open_match().run_random_steps(80)
}
