import test_tabs { css, role, wait }
import ../helpers { clock, is_aimed_at, start_flight }
import ../rules/point { Point }

with test_tabs

test "while one finger steers, another can mute, change the pace and pause" {
  set_time_limit(120s)
  tab = start_flight()
  tab.resize(390, 800)
  middle = tab.bounding_box(css("#stage")).width / 2.0
  tab.finger_down(css("#stage"), middle, middle * 1.5)
  for button in ["Mute", "1×"] {
    tab.finger_down(button, 15.0, 15.0, finger: 2)
    tab.finger_up(finger: 2)
    expect tab.attribute(button, "aria-pressed") == "true"
  }

  tab.finger_move(css("#stage"), middle, middle / 2.0)
  wait(2s)
  expect is_aimed_at(tab, Point { y: -2850 }) and clock(tab) == "8:58"

  tab.finger_down("Pause", 15.0, 15.0, finger: 2)
  for finger in each([2, 1], [1, 2]) { tab.finger_up(finger: finger) }
  wait(2s)
  expect tab.is_visible(role(:dialog, "Paused")) and clock(tab) == "8:58"
}
