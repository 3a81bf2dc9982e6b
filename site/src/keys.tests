import test_tabs
import ./helpers { open_valves, shortcut_effects, start_flight }

with test_tabs

test "M mutes while the help that says so is showing" {
  tab = start_flight()
  for key in ["p", "m", "p"] { tab.press(key) }
  expect tab.attribute("Mute", "aria-pressed") == "true"
}

test "each key does its own job and no other, and leaves the browser's shortcuts alone" {
  set_time_limit(120s)
  (tab, is_paused) = (start_flight(), each(false, true))
  if is_paused { tab.click("Pause") }
  at_rest = shortcut_effects(tab)
  for key in ["a", "b", "c", "0", "1", "2", "3", "4", "5", "6", "p", "m"] {
    for modifier in ["ctrl", "alt"] {
      tab.press("{modifier}+{key}")
      expect shortcut_effects(tab) == at_rest
    }

    tab.press(key)
    expected: Text = match (key, is_paused) {
      ("p", false) => "paused"
      ("p", true) => ""
      ("m", false) => "muted"
      ("m", true) => "muted paused"
      (_, false) => key.upper_ascii()
      (_, true) => "paused"
    }

    expect shortcut_effects(tab).join(" ") == expected
    tab.press(key)
    expect shortcut_effects(tab) == at_rest
  }
}
