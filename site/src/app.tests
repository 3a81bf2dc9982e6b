import test_tabs { wait }
import ./helpers { is_blazing, start_flight }
import ./rules/point { Point }

test "the middle of the shield starts to glow, and its edge doesn't" with test_tabs {
  tab = start_flight()
  wait(1s)
  expect not is_blazing(tab, Point {})
  wait(17s)
  expect is_blazing(tab, Point {}) and not is_blazing(tab, Point { x: 4000 })
}
