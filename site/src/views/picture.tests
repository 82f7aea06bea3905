import ../island/impression { Impression }
import ../paint/tracing { Tracing }
import ../testing/matches { known_flight, malia }

test "a flight's picture is what's shown, signed with its number" {
  var viewing = Viewing("a", Impression { ..Impression(known_flight()), number: 12 })
  viewing.choose(malia)
  viewing.slide_to(3)
  camera = ink.sheet_camera(width)
  var shown = Tracing(), saved = Tracing()
  with Surface = edit shown { past_flight.draw(past_flight.pen_for(camera), viewing) }
  with Surface = edit saved { draw_flight(camera, viewing) }
  expect saved.marks[..shown.marks.size] == shown.marks
  expect saved.marks[shown.marks.size..].map(mark => mark.form)
    == [:text("Where We Were Standing  ·  Funafuti  ·  Flight 12")]
}
