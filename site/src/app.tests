import test_tabs { open_tab, wait }
import ./helpers { is_blazing }
import ./rules/point { Point }

test "the middle of the shield starts to glow, and its edge doesn't" with test_tabs {
  tab = open_tab("/")
  tab.set_frame_rate(4)
  wait(1s)
  expect not is_blazing(tab, Point {})
  wait(17s)
  expect is_blazing(tab, Point {}) and not is_blazing(tab, Point { x: 4000 })
}
