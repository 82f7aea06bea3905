import test_tabs { BrowserTab, css }
import ../helpers { colour_of_pixel, open_match, text_of, twin_at, wait_for_headline }
import ../memory/spot { Point }

with test_tabs

const bare_paper = "#fffdf7"

// The middle of each gap of over two metres that the first flight leaves, off the painted stripes.
fn wide_gaps() -> List<Point> {
  rebuild = (twin_at(:remembering).flight else panic("the siren has gone")).rebuild
  List
    .filled_by(rebuild.size(), turn => Size(turn))
    .filter(turn => rebuild.gap(turn) > 2.0)
    .map(turn => rebuild.web.stood[turn].point().mix(rebuild.returned[turn].point(), 0.5))
    .filter(point => 1.0 < point.y.abs() < 14.0)
}

fn inked_gaps(tab: BrowserTab) -> Int {
  camera = ink.sheet_camera(tab.bounding_box(css("#print")).width)
  wide_gaps().count(gap => colour_of_pixel(tab, "#print", camera.pixel_at(gap)) != bare_paper)
}

fn fly(tab: BrowserTab) {
  wait_for_headline(tab, "Where were we?")
  wait_for_headline(tab, "The match is on")
}

test "the gaps fill with colour, which stays for the next flight" {
  tab = open_match()
  expect text_of(tab, ".flights") == "Blank until a plane has been"
  expect wide_gaps().size >= 3 and inked_gaps(tab) == 0
  tab.click("10×")
  for title in ["1 flight", "2 flights"] {
    fly(tab)
    expect text_of(tab, ".flights") == title and inked_gaps(tab) == wide_gaps().size
  }
}

test "until play resumes the ink follows the sliders, and a perfect memory leaves none" {
  tab = open_match()
  tab.click("10×")
  wait_for_headline(tab, "Near enough")
  tab.click("Pause")
  expect inked_gaps(tab) == wide_gaps().size
  tab.type("Sharpness of memory", "100")
  tab.type("Wishful thinking", "0")
  expect inked_gaps(tab) == 0
}
