import test_tabs
import ./helpers { start_flight }

test "the sound stays off after a reload, until M turns it on" with test_tabs {
  tab = start_flight()
  tab.click("Mute")
  tab.reload()
  tab.click("Begin reentry")
  expect tab.attribute("Mute", "aria-pressed") == "true"
  tab.press("m")
  expect tab.attribute("Mute", "aria-pressed") == "false"
}
