// Saving what's on the paper as a picture: the flight that's open, or else the whole print.
import browser
import widgets/toasts
import ../dry_ink
import ../lookback
import ../paint/camera { Camera }
import ../paint/canvas { Canvas }
import ../paint/ink
import ../paint/past_flight
import ../paint/pen { Pen }
import ../paint/surface { Surface }
import ../session
import ../viewing { Viewing }

// It's laid out as on a screen this wide, which sets the size of the names, but has more pixels.
const width = 1120.0
const density = 3.0

const title = "Where We Were Standing  ·  Funafuti"

pub action save() {
  skip if running

  canvas = document.create_element("canvas")
  camera = ink.sheet_camera(width)
  if Canvas.wiped(canvas, camera, density) is some(blank) {
    var name = "where-we-were-standing"
    if lookback.viewing is some(viewing) {
      with Surface = blank { draw_flight(camera, viewing) }
      name += "-flight-{viewing.impression.number}"
    } else {
      with Surface = blank { draw_print(Pen { camera }) }
    }

    if await canvas.blob("image/png") is some(picture) {
      Files.download(File([picture], "{name}.png", type: "image/png"))
      return
    }
  }

  toasts.show("This browser couldn't make the picture.", kind: :error)
}

fn draw_print(pen: Pen) {
  ink.draw_paper(pen)
  ink.draw_dry(pen, dry_ink.layers)
  ink.draw_wet(pen, session.island)
  ink.sign_sheet(pen, "{title}  ·  {session.print_title}")
}

fn draw_flight(camera: Camera, viewing: Viewing) {
  pen = past_flight.pen_for(camera)
  past_flight.draw(pen, viewing)
  ink.sign_sheet(pen, "{title}  ·  Flight {viewing.impression.number}")
}
