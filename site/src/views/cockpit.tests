import test_tabs { BrowserTab, css, role, wait }
import ../helpers {
  Hold, begin_hold, clock, coolant, fly_to_the_end, is_aimed_at, open_valves, start_flight,
  tap_with_second_finger,
}
import ../rules/point { Point }

with test_tabs

test "while one finger steers, another can mute, change the pace and pause" {
  set_time_limit(120s)
  tab = start_flight()
  tab.resize(390, 800)
  middle = tab.bounding_box(css("#stage")).width / 2.0
  tab.finger_down(css("#stage"), middle, middle * 1.5)
  for button in ["Mute", "1×"] {
    tap_with_second_finger(tab, button)
    expect tab.attribute(button, "aria-pressed") == "true"
  }

  tab.finger_move(css("#stage"), middle, middle / 2.0)
  wait(2s)
  expect is_aimed_at(tab, Point { y: -2850 }) and clock(tab) == "8:58"

  tab.finger_down("Pause", 15.0, 15.0, finger: 2)
  for finger in each([2, 1], [1, 2]) { tab.finger_up(finger: finger) }
  wait(2s)
  expect tab.is_visible(role(:dialog, "Paused")) and clock(tab) == "8:58"
}

fn lit_header_buttons(tab: BrowserTab) -> List<Text> {
  var names = List<Text>()
  for name in ["1×", "3×", "6×", "Mute"] {
    if tab.attribute(name, "aria-pressed") == "true" { names.push(name) }
  }

  names
}

test "each tap on the header or the help works just its own button, once, whatever else is held" {
  set_time_limit(240s)
  (tab, hold) = (start_flight(), each(Hold.all))
  tab.resize(900, 700)
  begin_hold(tab, hold)
  for (button, expected) in [("Mute", "3× Mute"), ("6×", "6× Mute"), ("Mute", "6×"), ("1×", "1×")] {
    tap_with_second_finger(tab, button)
    expect lit_header_buttons(tab).join(" ") == expected
  }

  for button in ["Pause", "Resume"] {
    tap_with_second_finger(tab, button)
    wait(600ms)
    expect tab.is_visible("Resume") == (button == "Pause")
  }

  // Letting go isn't a press outside the help.
  tap_with_second_finger(tab, "Pause")
  wait(600ms)
  if hold == :mouse_drag { tab.pointer_up() } else { tab.finger_up() }
  expect tab.is_visible("Resume")
  tab.press("p")
  expect lit_header_buttons(tab) == ["1×"] and open_valves(tab).is_empty()
  expect coolant(tab) == "3,600 left, 0 spent"
}

test "a second finger that slides off a button, or is interrupted, doesn't press it" {
  tab = start_flight()
  begin_hold(tab, :finger_drag)
  tab.finger_down("Mute", 15.0, 15.0, finger: 2)
  tab.finger_move("Mute", 15.0, 90.0, finger: 2)
  tab.finger_up(finger: 2)
  tab.finger_down("Mute", 15.0, 15.0, finger: 2)
  tab.cancel_touch()
  expect lit_header_buttons(tab) == ["3×"]
  tab.tap("Mute")
  expect lit_header_buttons(tab) == ["3×", "Mute"]
}

test "the buttons of every other screen take a tap while another finger is down" {
  set_time_limit(480s)
  tab = start_flight()
  fly_to_the_end(tab)
  tab.finger_down(css("main"), 3.0, 3.0)
  for (button, outcome) in [
    ("Skip", css(".recovery")),
    ("Open the Food crate", css(".fate")),
    (css("[aria-label=Show] :last-child"), css("[aria-label=Show] :last-child[aria-pressed=true]")),
    ("Watch the flight", css(".watching")),
    ("Back to the deck", css(".recovery")),
    ("Watch the flight", css(".watching")),
    ("First hole at 7:09", css("[role=timer]", text: "7:09")),
    ("Forward one second", css("[role=timer]", text: "7:08")),
    ("Back one second", css("[role=timer]", text: "7:09")),
    ("Play", role(:button, "Stop")),
    ("Take over here", role(:dialog, "Paused")),
    ("Start over", css("[role=timer]", text: "9:00")),
    ("Pause", role(:dialog, "Paused")),
    ("Missions", css(".briefing")),
    (css(".mission:last-child"), css(".mission:last-child[aria-pressed=true]")),
    ("Begin reentry", css(".cockpit h1", text: "Mars Express")),
  ] {
    expect not tab.is_visible(outcome)
    tap_with_second_finger(tab, button)
    expect tab.is_visible(outcome)
  }
}
