// Saving what's on the paper as a picture: the flight that's open, or else the whole print.
import browser
import widgets/toasts
import ../dry_ink
import ../island/island { Island }
import ../layers { Layer }
import ../lookback/flight_picture
import ../lookback/open_flight { OpenFlight }
import ../lookback/state as lookback
import ../paint/camera { Camera }
import ../paint/canvas { Canvas }
import ../paint/ink
import ../paint/pen { Pen }
import ../paint/surface { Surface }
import ../session
import ../words/titles

// It's laid out as on a screen this wide, which sets the size of the names, but has more pixels.
const width = 1120.0
const density = 3.0

pub action save() {
  skip if running

  canvas = document.create_element("canvas")
  camera = ink.camera_for_width(width)
  if Canvas.wiped(canvas, camera, density) is some(blank) {
    var name = "where-we-were-standing"
    if lookback.opened is some(opened) {
      with Surface = blank { draw_flight(camera, opened) }
      name += "-flight-{opened.impression.number}"
    } else {
      with Surface = blank { draw_print(camera, dry_ink.layers, session.island) }
    }

    if await canvas.blob("image/png") is some(picture) {
      Files.download(File([picture], "{name}.png", type: "image/png"))
      return
    }
  }

  toasts.show("This browser couldn't make the picture.", kind: :error)
}

fn draw_print(camera: Camera, print: [Layer], island: Island) {
  pen = Pen { camera }
  ink.draw_paper(pen)
  ink.draw_dry(pen, print)
  ink.draw_wet(pen, island)
  ink.sign_paper(pen, titles.signature(titles.of_print(print.size, island)))
}

fn draw_flight(camera: Camera, opened: OpenFlight) {
  pen = flight_picture.pen_for(camera)
  flight_picture.draw(pen, opened)
  ink.sign_paper(pen, titles.signature(titles.of_flight(opened.impression.number)))
}
