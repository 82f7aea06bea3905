import test_tabs { BrowserTab, css, wait }
import vectors { vec2 }
import ../memory/spot { Point }
import ../testing/driving { open_match, pause_level_with, text_of, wait_for_headline }
import ../testing/matches { run_until, twin_at }
import ../testing/models { leaned_on, leans_on }
import ../testing/pixels { click_at, pixel_at }
import ../words/phrases { length }

with test_tabs

// A lit disc shows a solid shirt. A name may be written over part of it, so this tries two places.
fn is_lit(tab: BrowserTab, point: Point) -> Bool {
  [-0.65, 0.65].any(y => {
    pixel = pixel_at(tab, :players, point + vec2(0.0, y))
    colour = tab.color_at(css("#action"), pixel.x, pixel.y)
    (colour.r, colour.g, colour.b, colour.a) is (255, 93, 108, 255) | (255, 210, 63, 255)
  })
}

test "clicking each player lists exactly those whose memories placed them, on a phone too" {
  set_time_limit(120s)
  var twin = twin_at(:admiring)
  tab = open_match()
  tab.resize(each(1280, 390), 800)
  pause_level_with(tab, edit twin)

  flight = twin.flight else panic("a plane has been")
  for turn, id in flight.order {
    click_at(tab, :players, twin.airfield.at(id))
    expected = leaned_on(flight, turn)
    expect tab.texts(css(".chain button")) == expected.map(link => name_of(flight.order[link]))
    expect tab.value("Player") == "{id}"

    told = testimony.links(flight, 22, id)
    expect tab.texts(css(".outcome")) == told.map(link => link.outcome)
    expect tab.texts(css(".chain .key li"))
      == told.flat_map(link => [link.first, link.second] + link.notes.map(note => note.text))
  }
}

test "on the ground, the chain is lit and everyone else is dimmed" {
  var twin = twin_at(:admiring)
  tab = open_match()
  pause_level_with(tab, edit twin)

  flight = twin.flight else panic("a plane has been")
  click_at(tab, :players, twin.airfield.at(flight.order[16]))
  wait(500ms)
  for turn, id in flight.order {
    expect is_lit(tab, twin.airfield.at(id)) == leans_on(flight, 16, turn)
  }

  click_at(tab, :players, vec2(0.0, 26.0))
  wait(500ms)
  expect tab.count(css(".chain")) == 0 and flight.order.all(id => is_lit(tab, twin.airfield.at(id)))
}

test "a player who's chosen early is followed through the flight" {
  tab = open_match()
  tab.type("Player", "2 Tavita")
  expect text_of(tab, ".summary") == "Tavita has nothing to remember until the siren goes."
  tab.click("10×")
  wait_for_headline(tab, "Everyone off")
  names = tab.texts(css(".chain button"))
  expect tab.texts(css(".outcome")) == List.filled(names.size, "not back yet")

  wait_for_headline(tab, "The match is on")
  tab.click("Pause")
  expect tab.texts(css(".chain button")) == names
  expect tab.texts(css(".outcome")).all(outcome => outcome.ends_with("m out"))
  expect text_of(tab, ".summary")
    == "For flight 1, Tavita's place hangs on {names.size} players' memories, latest first."

  tab.click(css(".chain > li:last-child button"))
  expect text_of(tab, ".summary")
    == "For flight 1, {names[names.size - 1]} relies on landmarks alone."
}

test "a newcomer has no chain, and someone who leaves is no longer chosen" {
  tab = open_match()
  tab.click("10×")
  wait_for_headline(tab, "Near enough")
  wait_for_headline(tab, "The match is on")
  tab.click("Pause")
  tab.type("Crowd", "40")
  tab.type("Player", "20 Timo")
  expect text_of(tab, ".summary") == "Timo joined after flight 1, and wasn't placed from memory."
  tab.type("Crowd", "6")
  expect tab.count(css(".summary")) == 0 and tab.value("Player") == ""
}

test "once play has moved on, a chain's discs can still be clicked, even for those who have left" {
  var twin = twin_at(:admiring)
  run_until(edit twin, :playing)
  while twin.seconds < 6.0 { twin.advance() }
  tab = open_match()
  pause_level_with(tab, edit twin)
  tab.type("Crowd", "6")
  tab.type("Player", "1 Katepu")

  flight = twin.flight else panic("a plane has been")
  sosene = flight.order.find(20) else panic("Sosene was playing")
  expect tab.texts(css(".chain button")).has("Sosene")
  click_at(tab, :players, flight.rebuild.returned[sosene].point())
  expect tab.texts(css(".chain button"))[0] == "Sosene"
}

test "a link's figures can be measured on the ground, and the caption names the same anchors" {
  var twin = twin_at(:rebuilding)
  while twin.placed < 8 { twin.advance() }
  tab = open_match()
  pause_level_with(tab, edit twin)

  flight = twin.flight else panic("a plane has been")
  (id, memory) = (flight.order[8], flight.rebuild.web.memories[8])
  (before, after) = (twin_at(:remembering).airfield, twin_at(:admiring).airfield)
  anchors = [memory.first, memory.second].map(anchor => match anchor {
    :player(turn) => (name_of(flight.order[turn]), before.at(flight.order[turn]))
    :landmark(it) => (Text(it.label), it.spot().point())
  })

  expect text_of(tab, ".detail")
    == "9 of 22: {name_of(id)} measures from {anchors[0].0} and {anchors[1].0}."

  tab.click("Play")
  wait(2s)
  click_at(tab, :players, after.at(id))
  expect tab.texts(css(".outcome"))[0] == "{length((after.at(id) - before.at(id)).length())} out"
  for at, (name, place) in anchors {
    line = tab.texts(css(".chain .key li"))[at]
    expect line.starts_with("{length((place - before.at(id)).length())} from ")
    expect line.contains("{name}, recalls ")
  }
}

test "the island says whose mistake it was, until the next siren, whatever the sliders then say" {
  tab = open_match(seed: 11)
  tab.type("Player", "2 Tavita")
  tab.click("10×")
  wait_for_headline(tab, "Where were we?")
  expect tab.count(css(".moved, .most, .caveat")) == 0

  wait_for_headline(tab, "The match is on")
  tab.click("Pause")
  tab.type("Sharpness of memory", "0")
  expect tab.texts(css(".moved"))
    == ["42 cm", "36 cm", "1.4 m", "1.7 m", "5 cm", "81 cm"].map(it => "Moved Tavita {it}")
  expect text_of(tab, ".chain > li:has(.most) button") == "Sina"
  expect text_of(tab, ".most") == "Mattered most"
  expect text_of(tab, ".caveat")
    == "Sina's mistake made the most difference. The moves needn't add up, since errors can cancel."
}

test "at the first verdict of match 11, Tavita's chain reads as README.md says" {
  tab = open_match(seed: 11)
  tab.type("Player", "2 Tavita")
  tab.click("10×")
  wait_for_headline(tab, "Near enough")
  tab.click("Pause")
  expect text_of(tab, ".detail")
    == "On average, players are 1.1 m out, and strikers 51 cm nearer the goal."
  expect text_of(tab, ".summary")
    == "For flight 1, Tavita's place hangs on 6 players' memories, latest first."
  expect tab.texts(css(".outcome"))
    == ["1.4 m", "1.7 m", "52 cm", "1.0 m", "71 cm", "61 cm"].map(it => "{it} out")
  expect text_of(tab, ".caveat b") == "Sina's mistake made the most difference."
}

test "for the flight under way, the moves follow the sliders" {
  tab = open_match(seed: 11)
  tab.type("Player", "2 Tavita")
  tab.click("10×")
  wait_for_headline(tab, "Near enough")
  tab.click("Pause")
  expect tab.count(css(".most")) == 1
  tab.type("Sharpness of memory", "100")
  tab.type("Wishful thinking", "0")
  expect tab.texts(css(".moved")) == List.filled(6, "Moved Tavita 0 cm")
  expect tab.count(css(".most")) == 0
}

test "a wave is in the key, is told under any wish, and follows the sliders" {
  set_time_limit(120s)
  tab = open_match(seed: 15)
  expect text_of(tab, ".key .wave") == "A stray's step, when waved onto the pitch"
  tab.type("Player", "6 Malia")
  tab.click("10×")
  wait_for_headline(tab, "Near enough")
  tab.click("Pause")
  at_first = "2.3 m out | Wished 2.7 m toward the goal | Waved 1.3 m onto the pitch"
  for (sharpness, wishing, told) in [
    (70, 30, at_first),
    (90, 30, "2.5 m out | Wished 2.6 m toward the goal"),
    (70, 30, at_first),
    (0, 0, "Found no place on both arcs, and made do | Waved 5.5 m onto the pitch"),
  ] {
    tab.type("Sharpness of memory", "{sharpness}")
    tab.type("Wishful thinking", "{wishing}")
    expect text_of(tab, ".chain > li:first-child :is(.outcome, .note, .wave)").ends_with(told)
  }

  expect not text_of(tab, ".note").contains("Wished")
}

test "on a phone, the words are right under the island just while a player is chosen" {
  tab = open_match()
  tab.resize(390, 800)
  tab.click("Sound the siren")
  at_first = tab.bounding_box(css(".says-who")).y - tab.bounding_box(css(".stage")).y
  tab.type("Player", "1 Katepu")
  wait(1s)
  (stage, card) = (tab.bounding_box(css(".stage")), tab.bounding_box(css(".says-who")))
  expect card.y.is_near(stage.y + stage.height, 1.0)
  expect 300.0 < card.y and tab.bounding_boxes(css(".chain .who"))[0].y < 760.0

  tab.type("Player", "Nobody chosen")
  expect tab.bounding_box(css(".says-who")).y - tab.bounding_box(css(".stage")).y == at_first
  expect tab.bounding_box(css(".says-who")).y > tab.bounding_box(css(".preview")).y
}
