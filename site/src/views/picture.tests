import test_tabs { becomes_true }
import ../island/impression { Impression }
import ../island/island { Phase }
import ../paint/tracing { Tracing, traced }
import ../testing/driving {
  open_flight, open_match, open_with_print, save_picture, set_quick_controls, wait_for_headline,
}
import ../testing/matches { known_flight, malia, run_until, twin_at }
import ../testing/records { known_record, record_with_crowd }

test "a flight's picture is what's shown, signed with its number" with Surface = Tracing() {
  var opened = OpenFlight("a", Impression { ..Impression(known_flight()), number: 12 })
  opened.choose(malia)
  opened.slide_to(3)
  camera = ink.camera_for_width(width)
  shown = traced(() => flight_picture.draw(flight_picture.pen_for(camera), opened))
  saved = traced(() => draw_flight(camera, opened))
  expect saved[..shown.size] == shown
  expect saved[shown.size..].map(mark => mark.form)
    == [:text("Where We Were Standing  ·  Funafuti  ·  Flight 12")]
}

test "the print's picture is signed with its flights, wet ink included" with Surface = Tracing() {
  var island = twin_at(:playing, seed: 11), print = List<Layer>()
  for (phase, ending) in [
    (Phase.playing, "Blank until a plane has been"),
    (:admiring, "1 flight"),
    (:playing, "1 flight"),
    (:admiring, "2 flights"),
    (:playing, "2 flights"),
    (:admiring, "3 flights"),
  ] {
    run_until(edit island, phase)
    if phase == :playing and island.flight is some(flight) {
      print.push(Layer { id: "{print.size}", flight: Impression(flight) })
    }

    marks = traced(() => draw_print(ink.camera_for_width(width), print, island))
    expect marks.last()?.form == :text("Where We Were Standing  ·  Funafuti  ·  {ending}")
  }
}

test "the print is saved as a large picture" with test_tabs {
  tab = open_match()
  tab.click("Enlarge the print")
  picture = save_picture(tab, ".gallery")
  expect picture.name == "where-we-were-standing.png" and picture.body[1..4] == "PNG".bytes
  expect picture.body.be32(16) == 3360 and picture.body.be32(20) == 1840
}

test "the saved picture has a flight's ink, which looks the same wet or dry" with test_tabs {
  set_time_limit(120s)
  tab = open_match()
  tab.type("Wishful thinking", "0")
  set_quick_controls(tab, 100)
  wait_for_headline(tab, "Exactly here")
  tab.click("Pause")
  tab.click("Enlarge the print")
  bare = save_picture(tab, ".gallery").body
  tab.click("Close")

  tab.type("Sharpness of memory", "0")
  tab.click("Enlarge the print")
  wet = save_picture(tab, ".gallery").body
  tab.click("Close")

  tab.click("Play")
  wait_for_headline(tab, "The match is on")
  tab.click("Pause")
  tab.click("Enlarge the print")
  expect wet != bare and save_picture(tab, ".gallery").body == wet
}

test "the saved picture follows the slider, and has no ink of any other flight" with test_tabs {
  set_time_limit(120s)
  tab = open_with_print([known_record()])
  open_flight(tab, 1)
  alone = save_picture(tab, ".open-flight")
  tab.type("Players back", "3")
  early = save_picture(tab, ".open-flight")
  expect early.body != alone.body

  tab.click("Whole print")
  tab.store_file("print/1", record_with_crowd(2, 40).bytes)
  expect becomes_true(3s, () => tab.is_visible("Flight 2"))
  tab.click("Flight 1")
  again = save_picture(tab, ".open-flight")
  expect again.body == alone.body
  expect [alone, early, again].all(it => it.name == "where-we-were-standing-flight-1.png")
}
