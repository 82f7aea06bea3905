import ../island/impression { Impression }
import ../paint/tracing { Tracing, traced }
import ../testing/matches { known_flight, malia }

with Surface = Tracing()

test "a flight's picture is what's shown, signed with its number" {
  var viewing = Viewing("a", Impression { ..Impression(known_flight()), number: 12 })
  viewing.choose(malia)
  viewing.slide_to(3)
  camera = ink.sheet_camera(width)
  shown = traced(() => past_flight.draw(past_flight.pen_for(camera), viewing))
  saved = traced(() => draw_flight(camera, viewing))
  expect saved[..shown.size] == shown
  expect saved[shown.size..].map(mark => mark.form)
    == [:text("Where We Were Standing  ·  Funafuti  ·  Flight 12")]
}
