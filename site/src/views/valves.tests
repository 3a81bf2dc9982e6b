import math { tau }
import test_tabs { BoundingBox, BrowserTab, css, wait }
import ../draw/vector { Vector }
import ../helpers {
  Hold, begin_hold, color_at, drag_across, in_window, is_aimed_at, notices_shown, open_valves,
  point_at, press_at, start_flight, tap_with_second_finger,
}
import ../rules/pipes { Pipe }
import ../rules/point { Point }

with test_tabs

// This is on a straight length of branch 1, between its second and third tiles.
fn is_branch_1_blue(tab: BrowserTab) -> Bool {
  wait(1s)
  color = color_at(tab, Point { x: 4100, y: -866 - 42 })
  color.b > 200 and color.r < 160
}

test "a branch shows coolant only while its main is open too" {
  tab = start_flight()
  tab.click("Branch 1")
  expect tab.attribute("Branch 1", "aria-pressed") == "true" and not is_branch_1_blue(tab)
  tab.click("Main A")
  expect is_branch_1_blue(tab)
  tab.click("Main A")
  expect not is_branch_1_blue(tab)
}

test "a valve's key turns it once, however long it's held" {
  tab = start_flight()
  tab.key_down("b")
  tab.key_repeat("b")
  tab.key_up("b")
  tab.press("4")
  expect open_valves(tab) == ["B", "4"]
}

test "one finger can turn a valve while another steers" {
  tab = start_flight()
  tab.finger_down(css("#stage"), 100.0, 300.0)
  tap_with_second_finger(tab, "Main C")
  tab.finger_up()
  tab.tap("Branch 5")
  expect open_valves(tab) == ["C", "5"]
}

test "two fingers can open a main and its branch together" {
  tab = start_flight()
  tab.finger_down("Main C", 15.0, 15.0)
  tab.finger_down("Branch 5", 15.0, 15.0, finger: 2)
  tab.finger_up()
  tab.finger_up(finger: 2)
  expect open_valves(tab) == ["C", "5"]
}

test "each tap turns its valve just once, whatever else is held" {
  set_time_limit(120s)
  (tab, hold) = (start_flight(), each(Hold.all))
  begin_hold(tab, hold)
  for valve in ["Branch 5", "Cabin chiller"] {
    for is_open in ["true", "false"] {
      tap_with_second_finger(tab, valve)
      expect tab.attribute(valve, "aria-pressed") == is_open
    }
  }

  // This tap outlasts the hold, and the presses after it are made alone.
  tab.finger_down("Branch 5", 15.0, 15.0, finger: 2)
  if hold == :mouse_drag { tab.pointer_up() } else { tab.finger_up() }
  tab.finger_up(finger: 2)
  expect tab.attribute("Branch 5", "aria-pressed") == "true"
  tab.tap("Branch 5")
  expect tab.attribute("Branch 5", "aria-pressed") == "false"
  tab.click("Branch 5")
  expect tab.attribute("Branch 5", "aria-pressed") == "true"
}

test "a drag that starts on a valve moves the fire, and leaves the valve alone" {
  tab = start_flight()
  tab.hover("Main B")
  tab.pointer_down()
  point_at(tab, Point { x: -3000 })
  tab.pointer_up()
  tab.hover("Main B")
  wait(1s)
  expect is_aimed_at(tab, Point { x: -3000 }) and tab.attribute("Main B", "aria-pressed") == "false"
  if each(false, true) { tab.click("Main B") } else { tab.press_in("Main B", "enter") }
  expect tab.attribute("Main B", "aria-pressed") == "true"
}

test "the right button neither steers nor turns a valve" {
  tab = start_flight()
  for target in [css(".grip"), "Main A", "Cabin chiller"] { tab.right_click(target) }
  expect open_valves(tab).is_empty() and tab.is_visible("Drag the fire around")
}

test "a press that slides from the chiller onto the shield opens the chiller, and doesn't steer" {
  (tab, is_touch) = (start_flight(), each(false, true))
  chiller = middle_of(tab.bounding_box("Cabin chiller"))
  shield = in_window(tab, Point { x: -3000 })
  drag_across(tab, css("main"), (chiller.x, chiller.y), shield, is_touch: is_touch)
  expect open_valves(tab) == ["0"] and tab.is_visible("Drag the fire around")
}

fn middle_of(box: BoundingBox) -> Vector {
  Vector { x: box.x + box.width / 2.0, y: box.y + box.height / 2.0 }
}

test "a press turns its valve if it stays on the disk, and steers if it leaves it in any direction" {
  set_time_limit(120s)
  (tab, is_touch) = (start_flight(), each(false, true))
  box = tab.bounding_box("Branch 1")
  (middle, radius) = (middle_of(box), box.width / 2.0)
  for eighth in 0..8 {
    for (reach, is_drag) in [(0.85, false), (1.3, true)] {
      to = middle + Vector.polar(F64(eighth) * tau / 8.0, reach * radius)
      drag_across(tab, css("main"), (middle.x, middle.y), (to.x, to.y), is_touch: is_touch)
      expect open_valves(tab).is_empty() == is_drag
      expect tab.is_visible("Drag the fire around") != is_drag
      if not is_drag { tab.press("1") }
    }

    for button in ["Pause", "Start over"] { tab.click(button) }
    wait(600ms)
  }
}

test "a drag goes on through a tap on a valve, even the one that it began on, but not through a pause" {
  set_time_limit(120s)
  (tab, hold) = (start_flight(), each(Hold.finger_drag, :drag_from_valve))
  middle = tab.bounding_box(css("#stage")).width / 2.0
  begin_hold(tab, hold)
  tap_with_second_finger(tab, "Main B")
  for height in [middle / 2.0, middle * 1.5] {
    tab.finger_move(css("#stage"), middle, height)
    wait(400ms)
    expect is_aimed_at(tab, Point { y: -2850 })
    for _ in 0..2 { tab.press("p") }
  }

  tab.finger_up()
  expect open_valves(tab) == ["B"]
}

fn tap_middle(tab: BrowserTab, valve: Str) {
  box = tab.bounding_box(valve)
  tab.finger_down(valve, box.width / 2.0, box.height / 2.0)
  tab.finger_up()
}

test "on the smallest phone, either way up, a tap on each valve's middle opens just that one" {
  set_time_limit(120s)
  (tab, (width, height)) = (start_flight(), each((568, 320), (320, 568)))
  tab.resize(width, height)
  var opened = List<Text>()
  for pipe in Pipe.all.filter(pipe => pipe != :cabin) {
    tap_middle(tab, pipe.title())
    opened.push(pipe.mark)
    expect open_valves(tab) == opened
  }

  expect opened == ["A", "1", "2", "B", "3", "4", "C", "5", "6"]
}

// The shield is smallest at the edges of each layout, so these crowd round those.
const windows = [
  (568, 320), (568, 567), (568, 568), (568, 1400), (600, 320), (640, 360), (667, 375), (844, 390),
  (1000, 320), (1001, 621), (1001, 1000), (3440, 320), (3440, 1440), (320, 568), (320, 1400),
  (390, 800), (567, 568),
]

test "in every window from the smallest up, each valve is in sight, legible and clear of the rest" {
  set_time_limit(120s)
  tab = start_flight()
  for (width, height) in windows {
    tab.resize(width, height)
    valves = tab.bounding_boxes(css(".valve"))
    expect valves.size == 10 and not tab.overflows_horizontally(css(".screen"))
    for valve in valves {
      expect valve.width >= 20.0
      expect valves.count(
        other => (middle_of(other) - middle_of(valve)).length() < (other.width + valve.width) / 2.0
      ) == 1
    }

    for valve in tab.bounding_boxes(css("#stage .valve")) {
      expect valve.y + valve.height <= F64(height)
    }
  }
}

test "on the smallest sideways phone, no valve moves as coolant runs, and an alert is in sight" {
  tab = start_flight()
  tab.resize(568, 320)
  places = tab.bounding_boxes(css(".valve"))
  for pipe in Pipe.all { tab.press(pipe.mark.lower_ascii()) }
  wait(8s)
  expect tab.bounding_boxes(css(".valve")) == places
  title = tab.bounding_boxes(css("[role=log] b"))[0]
  expect title.y + title.height <= 320.0
}

// A browser may aim a tap's click at a button that's only near the finger.
test "a tap works only what's under it, even at the edge of a valve or a gauge" {
  set_time_limit(240s)
  tab = start_flight()
  tab.resize(640, 360)
  (upper, lower) = (tab.bounding_box("Branch 1"), tab.bounding_box("Branch 2"))
  radius = upper.width / 2.0
  for (place, opened) in [
    (middle_of(upper) + Vector { x: radius + 2.0 }, ""),
    (middle_of(upper) + Vector { x: radius - 2.0 }, "1"),
    (middle_of(upper).mix(middle_of(lower), 0.3), ""),
    (middle_of(upper).mix(middle_of(lower), 0.44), "1"),
    (middle_of(upper).mix(middle_of(lower), 0.56), "1 2"),
  ] {
    press_at(tab, css("main"), place.x, place.y, true)
    expect open_valves(tab).join(" ") == opened
  }

  gauge = tab.bounding_box("Douse Food")
  for y in [0.5, gauge.height - 0.5] {
    press_at(tab, "Douse Food", 60.0, y, true)
    expect notices_shown(tab) == ["Pipe shut: open B"]
  }
}
