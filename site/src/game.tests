import test_tabs { BrowserTab, css, role, wait }
import ./helpers {
  clock, coolant, degrees, go_on_deck, is_aimed_at, land_untouched, notices_shown, open_every_crate,
  open_valves, point_at, press_at, readings, start_flight,
}

with test_tabs

// The moment at which the countdown turns to this reading.
fn go_to(tab: BrowserTab, minutes: Int, seconds: Int) {
  tab.type("Timeline", "{5 * (540 - 60 * minutes - seconds)}")
}

fn take_over_and_resume(tab: BrowserTab) {
  watched = readings(tab)
  tab.click("Take over here")
  wait(1s)
  expect tab.is_visible(role(:dialog, "Paused"))
  tab.click("Resume")
  expect readings(tab) == watched and tab.is_visible("Practice")
}

// Lets the flight land, and returns all that the deck says about it.
fn landing_report(tab: BrowserTab) -> List<Text> {
  go_on_deck(tab)
  open_every_crate(tab)
  tab.texts(css("dd, .crate"))
}

fn best(tab: BrowserTab) -> List<Text> {
  tab.click("Missions")
  tab.texts(css(".best"))
}

test "a better landing counts only once it's flown for real" {
  set_time_limit(480s)
  tab = land_untouched()
  stored = tab.stored(:local, "records")
  tab.click("Watch the flight")
  tab.press_in("Take over here", "end")
  expect tab.is_disabled("Take over here")
  tab.press("left")
  expect tab.is_enabled("Take over here")

  go_to(tab, 7, 0)
  take_over_and_resume(tab)
  tab.press("0")
  practiced = landing_report(tab)
  expect tab.is_visible("Practice") and tab.is_visible("3 of 6 survived.")
  expect tab.texts(css(".cause")) == [
    "Lost at 7:01 to heat through its tiles",
    "Lost at 6:43 to heat through its tiles",
    "Lost at 3:30 to cabin air",
  ]
  expect tab.texts(css(".flight-report dd")) is [_, _, "2,100", "1,500"]

  tab.click("Watch the flight")
  go_to(tab, 8, 0)
  expect tab.texts(css(".coolant strong")) == ["3,600"]
  go_to(tab, 6, 0)
  expect tab.texts(css(".gauge strong")) == ["3,300", "30°"]
  go_to(tab, 0, 1)
  tab.click("Play")
  wait(1s)
  tab.click("Back to the deck")
  expect tab.stored(:local, "records") == stored

  tab.click("Fly it again")
  wait(20s)
  expect clock(tab) == "7:00" and not tab.is_visible("Practice")
  tab.press("0")
  expect landing_report(tab) == practiced and not tab.is_visible("Practice")
  expect best(tab) == ["Best: 3 of 6, with 1,500 coolant left"]
}

test "practice can be taken over in turn, which drops its later moves" {
  set_time_limit(480s)
  tab = start_flight()
  untouched = landing_report(tab)
  tab.click("Watch the flight")
  go_to(tab, 8, 0)
  take_over_and_resume(tab)
  for key in ["a", "b", "c", "0"] { tab.press(key) }
  expect landing_report(tab) != untouched

  tab.click("Watch the flight")
  marks = tab.texts(css(".marks button"))
  for mark in ["6:44 First hole", "5:00 Tank ran dry", "4:27 Living lost"] {
    expect marks.has(mark)
  }

  go_to(tab, 8, 30)
  take_over_and_resume(tab)
  expect landing_report(tab) == untouched and tab.is_visible("Practice")
}

test "taking over at 9:00 is still practice, but starting over from there counts" {
  set_time_limit(480s)
  (tab, is_started_over) = (land_untouched(), each(false, true))
  for button in ["Watch the flight", "Take over here"] { tab.click(button) }
  expect tab.is_visible("Practice, at 9:00. It won't change your best landing.")
  tab.click(if is_started_over { "Start over" } else { "Resume" })
  wait(20s)
  tab.press("0")
  _ = landing_report(tab)
  expect tab.is_visible("3 of 6 survived.") and tab.is_visible("Practice") != is_started_over
  landing = if is_started_over { "3 of 6, with 1,500" } else { "0 of 6, with 3,600" }
  expect best(tab) == ["Best: {landing} coolant left"]
}

test "taking over after the last of many moves gives the very same landing" {
  set_time_limit(480s)
  tab = start_flight()
  for (speed, time, x) in [
    ("6×", 10s, 3600),
    ("1×", 6s, -3600),
    ("3×", 6s, 3000),
    ("6×", 10s, -3000),
  ] {
    tab.click(speed)
    point_at(tab, Point { x })
    tab.pointer_down()
    point_at(tab, Point { x: x / 2, y: x })
    tab.pointer_up()
    for key in ["a", "0", "0", "p", "p", "1"] { tab.press(key) }
    wait(time)
  }

  for key in ["c", "6", "6", "0"] { tab.press(key) }
  expect clock(tab) == "6:36" and open_valves(tab) == ["C", "0"]
  flown = landing_report(tab)
  tab.click("Watch the flight")
  go_to(tab, 6, 35)
  wait(200ms)
  expect is_aimed_at(tab, Point { x: -1500, y: -3000 })
  take_over_and_resume(tab)
  expect tab.is_visible("Branch 6 is stuck shut") and landing_report(tab) == flown
}

test "a douse shows in the next moment of a replay, and taking over before that drops it" {
  set_time_limit(480s)
  tab = start_flight(valves: ["c"])
  tab.click("6×")
  wait(30s)
  tab.press("q")
  flown = landing_report(tab)
  expect tab.texts(css(".cause"))[0] == "Lost at 5:44 to cabin air"
  expect tab.texts(css(".flight-report dd")) is [_, _, "2,750", "850"]

  tab.click("Watch the flight")
  expect tab.texts(css(".marks b"))[3..5] == ["6:36", "5:44"]
  for (minutes, seconds, reading, tank) in [
    (6, 0, 39, "2,700 left, 900 spent"),
    (5, 59, 30, "2,645 left, 955 spent"),
  ] {
    go_to(tab, minutes, seconds)
    tab.press("q")
    gauge = tab.bounding_box(css(".cargo li:first-child"))
    for is_touch in [false, true] {
      press_at(tab, css("main"), gauge.x + 15.0, gauge.y + 15.0, is_touch)
    }

    expect degrees(tab)[0] == reading and coolant(tab) == tank and notices_shown(tab).is_empty()
  }

  take_over_and_resume(tab)
  expect landing_report(tab) == flown

  tab.click("Watch the flight")
  go_to(tab, 6, 0)
  take_over_and_resume(tab)
  _ = landing_report(tab)
  expect tab.texts(css(".cause"))[0] == "Lost at 5:52 to cabin air"
  expect tab.texts(css(".flight-report dd")) is [_, _, "2,700", "900"]
}
