import test_tabs { becomes_true, css, wait }
import ../helpers { alert_titles, clock, coolant, open_valves, start_flight }

with test_tabs

test "a stuck valve is announced, won't turn, and is freed by knocking" {
  set_time_limit(120s)
  tab = start_flight()
  expect alert_titles(tab) == ["Drag the fire around"]
  expect becomes_true(70s, () => tab.count(css(".valve.stuck")) == 1)
  valve = tab.name_of(css(".valve.stuck"))
  for _ in 0..7 { tab.click(valve) }
  expect tab.is_visible("{valve} is stuck shut")
  tab.click(valve)
  expect not tab.is_visible("{valve} is stuck shut")
  expect tab.attribute(valve, "aria-pressed") == "false"
  tab.click(valve)
  expect tab.attribute(valve, "aria-pressed") == "true"
}

test "a crack's alert names the valve that seals it, and goes once that has run" {
  set_time_limit(120s)
  tab = start_flight()
  expect becomes_true(40s, () => tab.is_visible("Crack on Main C"))
  expect tab.is_visible("To seal it, keep the fire away and open C.")
  tab.click("Main C")
  expect becomes_true(4s, () => not tab.is_visible("Crack on Main C"))
}

test "a valve that's stuck open is announced, and its pipe runs on" {
  set_time_limit(120s)
  tab = start_flight(valves: ["c", "6"])
  tab.click("6×")
  wait(24s)
  expect clock(tab) == "6:36" and alert_titles(tab).has("Branch 6 is stuck open")
  tab.press("6")
  expect open_valves(tab) == ["C", "6"]
  wait(1s)
  expect clock(tab) == "6:30" and coolant(tab) == "2,100 left, 1,500 spent"
  expect tab.is_visible("2 pipes running, dry in 3:30")
}

test "once the tank is dry, an alert doesn't tell you to open a valve" {
  set_time_limit(120s)
  tab = start_flight(valves: ["a", "b", "c", "0", "1", "2", "3", "4", "5", "6"])
  tab.click("6×")
  wait(24s)
  tab.click("1×")
  wait(1s)
  expect clock(tab) == "6:35" and coolant(tab) == "0 left, 3,600 spent"
  expect alert_titles(tab)[0] == "Living crate is near its limit"
  expect tab.texts(css("[role=log] small"))[0]
    == "There's no coolant left. Keep the fire on thick tiles, away from the crates."
}

test "fire that's steered outside the ring is announced" {
  tab = start_flight()
  tab.key_down("right")
  wait(3s)
  expect clock(tab) == "8:51" and alert_titles(tab) == ["Flames are over the edge"]
  expect tab.is_visible("Outside the dotted ring, they heat the cabin.")
}
