// Saving what's on the paper as a picture: the flight that's open, or else the whole print.
import browser
import widgets/toasts
import ../dry_ink
import ../island/island { Island }
import ../layers { Layer }
import ../lookback
import ../paint/camera { Camera }
import ../paint/canvas { Canvas }
import ../paint/ink
import ../paint/past_flight
import ../paint/pen { Pen }
import ../paint/surface { Surface }
import ../session
import ../viewing { Viewing }
import ../words/titles

// It's laid out as on a screen this wide, which sets the size of the names, but has more pixels.
const width = 1120.0
const density = 3.0

pub action save() {
  skip if running

  canvas = document.create_element("canvas")
  camera = ink.camera_for_width(width)
  if Canvas.wiped(canvas, camera, density) is some(blank) {
    var name = "where-we-were-standing"
    if lookback.viewing is some(viewing) {
      with Surface = blank { draw_flight(camera, viewing) }
      name += "-flight-{viewing.impression.number}"
    } else {
      with Surface = blank { draw_print(camera, dry_ink.layers, session.island) }
    }

    if await canvas.blob("image/png") is some(picture) {
      Files.download(File([picture], "{name}.png", type: "image/png"))
      return
    }
  }

  toasts.show("This browser couldn't make the picture.", kind: :error)
}

fn draw_print(camera: Camera, print: [Layer], island: Island) {
  pen = Pen { camera }
  ink.draw_paper(pen)
  ink.draw_dry(pen, print)
  ink.draw_wet(pen, island)
  ink.sign_paper(pen, titles.signature(titles.of_print(print.size, island)))
}

fn draw_flight(camera: Camera, viewing: Viewing) {
  pen = past_flight.pen_for(camera)
  past_flight.draw(pen, viewing)
  ink.sign_paper(pen, titles.signature(titles.of_flight(viewing.impression.number)))
}
