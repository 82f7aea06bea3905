// Driving the page, and reading its words.
import test_tabs { BrowserTab, becomes_true, css, open_blank_tab, wait }
import ../island/island { Island }

pub fn open_match(seed: Int = 7) -> BrowserTab {
  tab = open_blank_tab()
  tab.set_frame_rate(4)
  tab.visit("/?match={seed}")
  tab
}

pub fn text_of(tab: BrowserTab, selector: Str) -> Text { tab.texts(css(selector)).join(" | ") }

pub fn wait_for_headline(tab: BrowserTab, headline: Str) {
  expect becomes_true(90s, () => text_of(tab, ".headline") == headline)
}

pub fn fly(tab: BrowserTab) {
  wait_for_headline(tab, "Where were we?")
  wait_for_headline(tab, "The match is on")
}

// Lets the page run as long as its twin has, or up to a frame longer, and has the twin catch up.
pub fn pause_level_with(tab: BrowserTab, edit twin: Island) {
  frames = (twin.clock * 4.0).ceil().to_int_clamped()
  while twin.clock < F64(frames) / 4.0 - 0.001 { twin.advance() }
  wait(250ms * frames)
  tab.click("Pause")
}
