import test_tabs { BrowserTab, css, wait }
import ../helpers { Hold, begin_hold, color_at, is_aimed_at, point_at, start_flight }
import ../rules/point { Point }

with test_tabs

// This is on a straight length of branch 1, between its second and third tiles.
fn is_branch_1_blue(tab: BrowserTab) -> Bool {
  wait(1s)
  color = color_at(tab, Point { x: 4100, y: -866 - 42 })
  color.b > 200 and color.r < 160
}

test "a branch shows coolant only while its main is open too" {
  tab = start_flight()
  tab.click("Branch 1")
  expect tab.attribute("Branch 1", "aria-pressed") == "true" and not is_branch_1_blue(tab)
  tab.click("Main A")
  expect is_branch_1_blue(tab)
  tab.click("Main A")
  expect not is_branch_1_blue(tab)
}

test "a valve's key turns it once, however long it's held" {
  tab = start_flight()
  tab.key_down("b")
  tab.key_repeat("b")
  tab.key_up("b")
  tab.press("4")
  expect tab.texts(css(".valve[aria-pressed=true]")) == ["B", "4"]
}

test "one finger can turn a valve while another steers" {
  tab = start_flight()
  tab.finger_down(css("#stage"), 100.0, 300.0)
  tab.finger_down("Main C", 15.0, 15.0, finger: 2)
  tab.finger_up(finger: 2)
  tab.finger_up()
  tab.tap("Branch 5")
  expect tab.texts(css(".valve[aria-pressed=true]")) == ["C", "5"]
}

test "two fingers can open a main and its branch together" {
  tab = start_flight()
  tab.finger_down("Main C", 15.0, 15.0)
  tab.finger_down("Branch 5", 15.0, 15.0, finger: 2)
  tab.finger_up()
  tab.finger_up(finger: 2)
  expect tab.texts(css(".valve[aria-pressed=true]")) == ["C", "5"]
}

test "each tap turns its valve just once, whatever else is held" {
  set_time_limit(120s)
  (tab, hold) = (start_flight(), each(Hold.all))
  begin_hold(tab, hold)
  for valve in ["Branch 5", "Cabin chiller"] {
    for is_open in ["true", "false"] {
      tab.finger_down(valve, 15.0, 15.0, finger: 2)
      tab.finger_up(finger: 2)
      expect tab.attribute(valve, "aria-pressed") == is_open
    }
  }

  // This tap outlasts the hold, and the presses after it are made alone.
  tab.finger_down("Branch 5", 15.0, 15.0, finger: 2)
  if hold == :mouse_drag { tab.pointer_up() } else { tab.finger_up() }
  tab.finger_up(finger: 2)
  expect tab.attribute("Branch 5", "aria-pressed") == "true"
  tab.tap("Branch 5")
  expect tab.attribute("Branch 5", "aria-pressed") == "false"
  tab.click("Branch 5")
  expect tab.attribute("Branch 5", "aria-pressed") == "true"
}

test "a drag that starts on a valve moves the fire, and leaves the valve alone" {
  tab = start_flight()
  tab.hover("Main B")
  tab.pointer_down()
  point_at(tab, Point { x: -3000 })
  tab.pointer_up()
  tab.hover("Main B")
  wait(1s)
  expect is_aimed_at(tab, Point { x: -3000 }) and tab.attribute("Main B", "aria-pressed") == "false"
  if each(false, true) { tab.click("Main B") } else { tab.press_in("Main B", "enter") }
  expect tab.attribute("Main B", "aria-pressed") == "true"
}
