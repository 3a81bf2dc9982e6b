import test_tabs { BrowserTab, css, wait }
import ./helpers { clock, coolant, degrees, notices_shown, open_valves, start_flight }

with test_tabs

test "M mutes while the help that says so is showing" {
  tab = start_flight()
  for key in ["p", "m", "p"] { tab.press(key) }
  expect tab.attribute("Mute", "aria-pressed") == "true"
}

// All that a shortcut can change: the open valves, the sound and the pause.
fn shortcut_effects(tab: BrowserTab) -> List<Text> {
  var names = open_valves(tab)
  if tab.count(css("[aria-label=Mute][aria-pressed=true]")) == 1 { names.push("muted") }
  if tab.is_visible("Resume") { names.push("paused") }
  names
}

test "each key does its own job and no other, and leaves the browser's shortcuts alone" {
  set_time_limit(120s)
  (tab, is_paused) = (start_flight(), each(false, true))
  if is_paused { tab.click("Pause") }
  at_rest = shortcut_effects(tab)
  for key in ["a", "b", "c", "0", "1", "2", "3", "4", "5", "6", "p", "m"] {
    for modifier in ["ctrl", "alt"] {
      tab.press("{modifier}+{key}")
      expect shortcut_effects(tab) == at_rest
    }

    tab.press(key)
    expected: Text = match (key, is_paused) {
      ("p", false) => "paused"
      ("p", true) => ""
      ("m", false) => "muted"
      ("m", true) => "muted paused"
      (_, false) => key.upper_ascii()
      (_, true) => "paused"
    }

    expect shortcut_effects(tab).join(" ") == expected
    tab.press(key)
    expect shortcut_effects(tab) == at_rest
  }
}

fn press_twice(tab: BrowserTab, key: Str) {
  tab.press(key)
  wait(100ms)
  tab.press(key)
}

test "a double Enter on Resume douses nothing, but one more does a second later" {
  tab = start_flight(valves: ["c"])
  tab.click("Douse Living")
  tab.press("p")
  expect degrees(tab)[0] == 8 and coolant(tab) == "3,550 left, 50 spent"
  press_twice(tab, "enter")
  wait(900ms)
  expect clock(tab) == "8:57" and coolant(tab) == "3,535 left, 65 spent"
  wait(200ms)
  tab.press("enter")
  expect degrees(tab)[0] == 5 and coolant(tab) == "3,482 left, 118 spent"
}

test "a double Space or Enter on Resume neither turns a valve nor pauses, and B works at once" {
  tab = start_flight()
  tab.click("Main A")
  tab.press("p")
  press_twice(tab, "space")
  expect shortcut_effects(tab) == ["A"]
  wait(1s)
  tab.click("Pause")
  press_twice(tab, "enter")
  tab.press("b")
  expect shortcut_effects(tab) == ["A", "B"]
}

// All that a press can change, and that the clock doesn't.
fn settings(tab: BrowserTab) -> List<Text> {
  shortcut_effects(tab) + tab.texts(css(".segmented [aria-pressed=true]")) + notices_shown(tab)
}

// Leaves the focus on `control`, as a click on it would.
fn pause_from(tab: BrowserTab, control: Str) {
  tab.focus(control)
  tab.press("p")
}

test "for half a second after Enter or Space starts the clock, neither works any control" {
  set_time_limit(240s)
  tab = start_flight()
  tab.resize(640, 480)
  (button, first, second) = each(
    ("Resume", "enter", "space"),
    ("Resume", "space", "enter"),
    ("Start over", "enter", "enter"),
  )

  for control in ["Mute", "6×", "Main A", "Douse Food", "Pause"] {
    pause_from(tab, control)
    tab.press_in(button, first)
    expected = settings(tab)
    expect not tab.is_visible("Resume")
    for delay in [0ms, 480ms] {
      wait(delay)
      tab.press(second)
      expect settings(tab) == expected
    }

    wait(40ms)
    tab.press(second)
    expect settings(tab) != expected
  }
}

test "an Enter or a Space that's held on past that half second presses nothing" {
  set_time_limit(120s)
  (tab, key, is_second_press) = (start_flight(), each("enter", "space"), each(false, true))
  pause_from(tab, "Main A")
  if is_second_press { tab.press(key) }
  tab.key_down(key)
  wait(600ms)
  tab.key_repeat(key)
  tab.key_up(key)
  expect shortcut_effects(tab).is_empty()

  // Space resumes only as it's let go, so its half second may have just begun.
  wait(600ms)
  tab.press(key)
  expect shortcut_effects(tab) == ["A"]
}

test "Enter works at once after P or a click has resumed the flight" {
  tab = start_flight()
  pause_from(tab, "Main A")
  if each(false, true) { tab.click("Resume") } else { tab.press("p") }
  tab.press("enter")
  expect shortcut_effects(tab) == ["A"]
}
