// Driving the page, and reading its words.
import test_tabs { BrowserTab, TestFile, becomes_true, css, open_blank_tab, wait }
import ../island/island { Island }

pub fn open_match(seed: Int = 7) -> BrowserTab {
  tab = open_blank_tab()
  tab.set_frame_rate(4)
  tab.visit("/?match={seed}")
  tab
}

// Opens the page on a print that was saved earlier.
pub fn open_with_print(records: [Text]) -> BrowserTab {
  tab = open_match()
  for at, record in records { tab.store_file("print/{at}", record.bytes) }
  tab.reload()
  wait_for_flights(tab, records.size)
  tab
}

pub fn text_of(tab: BrowserTab, selector: Str) -> Text { tab.texts(css(selector)).join(" | ") }

pub fn wait_for_headline(tab: BrowserTab, headline: Str) {
  expect becomes_true(90s, () => text_of(tab, ".headline") == headline)
}

// Waits until the print is said to have this many.
pub fn wait_for_flights(tab: BrowserTab, count: Int) {
  expect becomes_true(3s, () => text_of(tab, ".flights") == count.with_noun("flight"))
}

// Waits until play resumes after the next rebuilding.
pub fn fly(tab: BrowserTab) {
  wait_for_headline(tab, "Where were we?")
  wait_for_headline(tab, "The match is on")
}

// The smallest crowd at the highest speed. The flight can be known in the log by its sharpness.
pub fn set_quick_controls(tab: BrowserTab, sharpness: Int) {
  tab.type("Crowd", "6")
  tab.type("Sharpness of memory", "{sharpness}")
  tab.click("10×")
}

pub fn fly_at(tab: BrowserTab, sharpness: Int) {
  set_quick_controls(tab, sharpness)
  fly(tab)
}

// Lets the page run as long as its twin has, or up to a frame longer, and has the twin catch up.
pub fn pause_level_with(tab: BrowserTab, edit twin: Island) {
  frames = (twin.clock * 4.0).ceil().to_int_clamped()
  while twin.clock < F64(frames) / 4.0 - 0.001 { twin.advance() }
  wait(250ms * frames)
  tab.click("Pause")
}

pub fn read_log(tab: BrowserTab) -> List<Text> {
  tab.click("Enlarge the print")
  rows = tab.texts(css("tbody tr", showing: "%"))
  tab.click("Close")
  rows
}

// The first word of each row is "Flight".
pub fn logged_numbers(tab: BrowserTab) -> Text {
  read_log(tab).map(row => Text(row.words().list()[1])).join(" ")
}

pub fn start_new_sheet(tab: BrowserTab) {
  for button in ["Enlarge the print", "New sheet", "Start again", "Close"] { tab.click(button) }
}

pub fn open_flight(tab: BrowserTab, number: Int) {
  tab.click("Enlarge the print")
  tab.click("Flight {number}")
  wait(500ms)
}

// Presses "Save picture" in the open dialog that has this selector.
pub fn save_picture(tab: BrowserTab, dialog: Str) -> TestFile {
  earlier = tab.downloads().size
  tab.click(css("{dialog} button", showing: "Save picture"))
  expect becomes_true(10s, () => tab.downloads().size > earlier)
  expect tab.downloads().size == earlier + 1
  tab.downloads()[earlier]
}
