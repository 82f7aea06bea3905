import test_tabs
import ../testing/driving { open_match, wait_for_headline }

test "sound starts off, plays through a flight and can be turned off again" with test_tabs {
  tab = open_match()
  expect tab.attribute("Sound", "aria-pressed") == "false"
  tab.click("Sound")
  expect tab.attribute("Sound", "aria-pressed") == "true"
  tab.click("10×")
  for headline in ["Near enough", "Everyone off"] { wait_for_headline(tab, headline) }
  tab.click("Sound")
  expect tab.attribute("Sound", "aria-pressed") == "false"
}
