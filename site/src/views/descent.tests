import test_tabs { css, wait }
import ../helpers { color_at, fly_to_the_end, start_flight }
import ../rules/point { Point }

test "after nine minutes, the capsule comes down in the sea" with test_tabs {
  set_time_limit(240s)
  tab = start_flight()
  fly_to_the_end(tab)
  expect tab.texts(css("h1")) == ["Three good chutes"]
  wait(5s)
  water = color_at(tab, Point { x: -4000, y: 4500 })
  expect tab.texts(css("h1")) == ["Splashdown"] and water.b > water.r
}
