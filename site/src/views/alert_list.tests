import test_tabs { becomes_true, css }
import ../helpers { start_flight }

with test_tabs

test "a stuck valve is announced, won't turn, and is freed by knocking" {
  set_time_limit(120s)
  tab = start_flight()
  expect tab.texts(css("[role=log] b")) == ["Drag the fire around"]
  expect becomes_true(70s, () => tab.count(css(".valve.stuck")) == 1)
  valve = tab.name_of(css(".valve.stuck"))
  for _ in 0..7 { tab.click(valve) }
  expect tab.is_visible("{valve} is stuck shut")
  tab.click(valve)
  expect not tab.is_visible("{valve} is stuck shut")
  expect tab.attribute(valve, "aria-pressed") == "false"
  tab.click(valve)
  expect tab.attribute(valve, "aria-pressed") == "true"
}
