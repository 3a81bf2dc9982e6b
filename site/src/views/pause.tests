import test_tabs { css, role, wait }
import ../helpers { clock, coolant, is_aimed_at, start_flight }
import ../rules/point { Point }

with test_tabs

test "a pause stops the clock, the coolant and the controls" {
  tab = start_flight(valves: ["a"])
  wait(2s)
  tab.press("p")
  tab.press("b")
  wait(2s)
  tab.press(each("p", "escape", "enter"))
  wait(2s)
  expect clock(tab) == "8:48"
  expect coolant(tab) == "3,540 left, 60 spent"
}

test "an arrow key that's let go during a pause doesn't go on steering" {
  tab = start_flight()
  tab.key_down("down")
  tab.click("Pause")

  // If it's let go in another window, the page is never told.
  is_reported = each(true, false)
  if is_reported { tab.key_up("down") }
  tab.click("Resume")
  wait(2s)
  expect is_aimed_at(tab, Point { y: 400 })
}

test "leaving the tab pauses the flight" {
  tab = start_flight()
  tab.hide()
  tab.show()
  expect tab.is_visible(role(:dialog, "Paused"))
}

test "starting over refills the tank and shuts the valves" {
  tab = start_flight(valves: ["a"])
  wait(1s)
  tab.click("Pause")
  tab.click("Start over")
  wait(1s)
  expect coolant(tab) == "3,600 left, 0 spent" and clock(tab) == "8:57"
  tab.click("Pause")
  tab.click("Missions")
  expect tab.is_visible("Begin reentry")
}

test "the flight can run in real time, or at six times that" {
  tab = start_flight()
  tab.click("1×")
  wait(2s)
  expect clock(tab) == "8:58"
  tab.click("6×")
  wait(2s)
  expect clock(tab) == "8:46"
}

test "the help tells how to douse a crate, and what that takes" {
  tab = start_flight()
  tab.press("p")
  for words in [
    "press its gauge to douse it",
    "spends 50 coolant to take 10° off a crate at once, down to 5°",
    "The valves that its gauge names must be open",
  ] {
    expect tab.has_text(role(:dialog, "Paused"), words)
  }
}
