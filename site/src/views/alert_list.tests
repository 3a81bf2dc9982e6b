import test_tabs { becomes_true, css }
import ../helpers { start_flight }

with test_tabs

test "a stuck valve is announced, won't turn, and is freed by knocking" {
  set_time_limit(120s)
  tab = start_flight()
  expect tab.texts(css("[role=log] b")) == ["Drag the fire around"]
  expect becomes_true(70s, () => tab.count(css(".valve.stuck")) == 1)
  valve = tab.name_of(css(".valve.stuck"))
  for _ in 0..7 { tab.click(valve) }
  expect tab.is_visible("{valve} is stuck shut")
  tab.click(valve)
  expect not tab.is_visible("{valve} is stuck shut")
  expect tab.attribute(valve, "aria-pressed") == "false"
  tab.click(valve)
  expect tab.attribute(valve, "aria-pressed") == "true"
}

test "a crack's alert names the valve that seals it, and goes once that has run" {
  set_time_limit(120s)
  tab = start_flight()
  expect becomes_true(40s, () => tab.is_visible("Crack on Main C"))
  expect tab.is_visible("To seal it, keep the fire away and open C.")
  tab.click("Main C")
  expect becomes_true(4s, () => not tab.is_visible("Crack on Main C"))
}
