import test_tabs
import ./helpers { start_flight }

with test_tabs

test "M mutes while the help that says so is showing" {
  tab = start_flight()
  for key in ["p", "m", "p"] { tab.press(key) }
  expect tab.attribute("Mute", "aria-pressed") == "true"
}
