import test_tabs { BrowserTab, css, open_tab, wait }
import ./helpers {
  clock, coolant, degrees, is_aimed_at, notices_shown, open_valves, press_at, shortcut_effects,
  start_flight, valves_to_every_crate,
}
import ./rules/point { Point }

with test_tabs

test "a double click on Begin leaves the fire in the middle" {
  tab = open_tab("/")
  tab.set_frame_rate(5)
  tab.point_at("Begin reentry", 400.0, 20.0)
  tab.double_click("Begin reentry")
  wait(1s)
  expect is_aimed_at(tab, Point {})
}

test "a double press that starts the clock works no control under it, but a later press does" {
  set_time_limit(120s)
  (button, is_touch) = (each("Begin reentry", "Resume", "Start over"), each(false, true))
  tab = start_flight()

  // At this size, the help's Start over lies over a valve.
  if button == "Start over" { tab.resize(1440, 900) }
  valves = tab.bounding_boxes(css(".valve"))
  tab.press("p")
  if button == "Begin reentry" { tab.click("Missions") }
  wait(1s)

  // The press is over a valve if the button hides one, and otherwise over the bare shield.
  box = tab.bounding_box(button)
  hidden = valves.first_where(valve => valve.overlaps(box))
  expect (hidden is not none) == (button == "Start over")
  spot = hidden else box
  x = (max(box.x, spot.x) + min(box.x + box.width, spot.x + spot.width)) / 2.0
  y = (max(box.y, spot.y) + min(box.y + box.height, spot.y + spot.height)) / 2.0
  press_at(tab, button, x - box.x, y - box.y, is_touch)
  for is_late in [false, true] {
    press_at(tab, css("main"), x, y, is_touch)
    wait(1s)
    is_untouched = is_aimed_at(tab, Point {}) and open_valves(tab).is_empty()
    expect is_untouched != is_late
  }
}

// A press outside the help resumes the flight.
test "a double press over a gauge in a pause douses nothing, but a later press does" {
  set_time_limit(120s)
  (tab, is_touch) = (start_flight(valves: valves_to_every_crate), each(false, true))
  gauge = tab.bounding_box("Douse Living")
  tab.press("p")
  wait(1s)
  help = tab.bounding_box(css("dialog"))
  press_at(tab, css("dialog"), gauge.x + 15.0 - help.x, gauge.y + 15.0 - help.y, is_touch)
  for (delay, splashes) in [(0s, 0), (1s, 1)] {
    wait(delay)
    press_at(tab, css("main"), gauge.x + 15.0, gauge.y + 15.0, is_touch)
    expect tab.count(css(".splash")) == splashes and not tab.is_visible("Resume")
  }
}

// Pause gives way to the help's backdrop, and Resume to the bare shield.
test "a double tap on Pause or Resume counts once, with another finger down or without" {
  set_time_limit(120s)
  tab = start_flight()
  if each(false, true) { tab.finger_down(css("main"), 3.0, 3.0) }
  for button in ["Pause", "Resume"] {
    box = tab.bounding_box(button)
    for _ in 0..2 {
      // While the help is open, all of the window counts as part of it.
      layer = if tab.is_visible("Resume") { css("dialog") } else { css("main") }
      corner = tab.bounding_box(layer)
      tab.finger_down(layer, box.x + 15.0 - corner.x, box.y + 15.0 - corner.y, finger: 2)
      tab.finger_up(finger: 2)
    }

    expect tab.is_visible("Resume") == (button == "Pause")
    wait(600ms)
  }

  expect is_aimed_at(tab, Point {})
}

fn press_twice(tab: BrowserTab, key: Str) {
  tab.press(key)
  wait(100ms)
  tab.press(key)
}

test "a double Enter on Resume douses nothing, but one more does a second later" {
  tab = start_flight(valves: ["c"])
  tab.click("Douse Living")
  tab.press("p")
  expect degrees(tab)[0] == 8 and coolant(tab) == "3,550 left, 50 spent"
  press_twice(tab, "enter")
  wait(900ms)
  expect clock(tab) == "8:57" and coolant(tab) == "3,535 left, 65 spent"
  wait(200ms)
  tab.press("enter")
  expect degrees(tab)[0] == 5 and coolant(tab) == "3,482 left, 118 spent"
}

test "a double Space or Enter on Resume neither turns a valve nor pauses, and B works at once" {
  tab = start_flight()
  tab.click("Main A")
  tab.press("p")
  press_twice(tab, "space")
  expect shortcut_effects(tab) == ["A"]
  wait(1s)
  tab.click("Pause")
  press_twice(tab, "enter")
  tab.press("b")
  expect shortcut_effects(tab) == ["A", "B"]
}

// All that a press can change, and that the clock doesn't.
fn settings(tab: BrowserTab) -> List<Text> {
  shortcut_effects(tab) + tab.texts(css(".segmented [aria-pressed=true]")) + notices_shown(tab)
}

// Leaves the focus on `control`, as a click on it would.
fn pause_from(tab: BrowserTab, control: Str) {
  tab.focus(control)
  tab.press("p")
}

test "for half a second after Enter or Space starts the clock, neither works any control" {
  set_time_limit(240s)
  tab = start_flight()
  tab.resize(640, 480)
  (button, first, second) = each(
    ("Resume", "enter", "space"),
    ("Resume", "space", "enter"),
    ("Start over", "enter", "enter"),
  )

  for control in ["Mute", "6×", "Main A", "Douse Food", "Pause"] {
    pause_from(tab, control)
    tab.press_in(button, first)
    expected = settings(tab)
    expect not tab.is_visible("Resume")
    for delay in [0ms, 480ms] {
      wait(delay)
      tab.press(second)
      expect settings(tab) == expected
    }

    wait(40ms)
    tab.press(second)
    expect settings(tab) != expected
  }
}

test "an Enter or a Space that's held on past that half second presses nothing" {
  set_time_limit(120s)
  (tab, key, is_second_press) = (start_flight(), each("enter", "space"), each(false, true))
  pause_from(tab, "Main A")
  if is_second_press { tab.press(key) }
  tab.key_down(key)
  wait(600ms)
  tab.key_repeat(key)
  tab.key_up(key)
  expect shortcut_effects(tab).is_empty()

  // Space resumes only as it's let go, so its half second may have just begun.
  wait(600ms)
  tab.press(key)
  expect shortcut_effects(tab) == ["A"]
}

test "Enter works at once after P or a click has resumed the flight" {
  tab = start_flight()
  pause_from(tab, "Main A")
  if each(false, true) { tab.click("Resume") } else { tab.press("p") }
  tab.press("enter")
  expect shortcut_effects(tab) == ["A"]
}

test "Enter works at once after it has pressed the help's Missions, which starts no clock" {
  tab = start_flight()
  tab.press("p")
  tab.press_in("Missions", "enter")
  tab.press_in("Begin reentry", "enter")
  tab.press_in("Main A", "enter")
  expect shortcut_effects(tab) == ["A"]
}
