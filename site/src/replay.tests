import test_tabs { css, wait }
import ./helpers {
  clock, fly_to_the_end, go_on_deck, is_aimed_at, land_untouched, open_valves, point_at, readings,
  start_flight,
}
import ./rules/point { Point }

with test_tabs

test "a replay plays at each pace, and stops when it's told, when it's hidden and at the end" {
  set_time_limit(480s)
  tab = land_untouched()
  tab.click("Watch the flight")
  wait(1s)
  expect clock(tab) == "9:00"
  tab.click("Play")
  for (speed, reading) in [("1×", "8:58"), ("3×", "8:52"), ("6×", "8:40")] {
    tab.click(speed)
    wait(2s)
    expect clock(tab) == reading
  }

  for (way, reading) in [("button", "8:40"), ("key", "8:34"), ("hiding", "8:28")] {
    if way == "button" { tab.click("Stop") }
    if way == "key" { tab.press("p") }
    if way == "hiding" {
      tab.hide()
      tab.show()
    }

    wait(1s)
    expect clock(tab) == reading and not tab.is_visible("Resume")
    tab.press("p")
    wait(1s)
  }

  fly_to_the_end(tab)
  expect clock(tab) == "0:00"
  for button in ["1×", "Play"] { tab.click(button) }
  wait(1s)
  expect clock(tab) == "8:59"

  // It's stopped at 9:00 each time that it's opened, and its pace isn't the next flight's.
  for button in ["Back to the deck", "Watch the flight"] { tab.click(button) }
  wait(1s)
  expect clock(tab) == "9:00"
  for button in ["1×", "Back to the deck", "Fly it again"] { tab.click(button) }
  expect tab.attribute("6×", "aria-pressed") == "true"
}

test "a replay shows what the flight showed, at whatever pace that was flown" {
  set_time_limit(480s)
  tab = start_flight()
  var seen = List<List<Text>>()
  for (speed, time) in [("1×", 6s), ("6×", 1s), ("3×", 2s)] {
    for presses in [["a", "1", "up"], ["0", "left", "left"], ["p", "b", "p"], ["5", "5", "c"]] {
      tab.click(speed)
      for key in presses { tab.press(key) }
      wait(time)
      seen.push(readings(tab))
    }
  }

  expect open_valves(tab) == ["A", "1", "C", "0"]
  go_on_deck(tab)
  for button in ["Watch the flight", "Play"] { tab.click(button) }
  for flown in seen {
    wait(1s)
    expect readings(tab) == flown
  }

  for i, flown in reverse seen {
    tab.type("Timeline", "{30 * (i + 1)}")
    expect readings(tab) == flown
  }
}

test "watching changes neither the flight, the deck nor the best landing" {
  set_time_limit(480s)
  tab = land_untouched()
  for button in ["Open the Living crate", "Peak heat"] { tab.click(button) }
  tab.press_in(css("#stage"), "right")
  (deck, bests) = (tab.screen(), tab.stored(:local, "records"))
  tab.click("Watch the flight")
  tab.press("end")
  expect tab.texts(css(".cabin strong")) == ["212°"]

  tab.type("Timeline", "750")
  expect clock(tab) == "6:30" and tab.texts(css(".cabin strong")) == ["41°"]
  expect tab.texts(css(".reading"))
    == ["112/45°", "96/55°", "28/65°", "28/80°", "28/100°", "28/125°"]
  expect tab.is_visible("7 tiles burned through") and tab.is_visible("Branch 6 is stuck shut")

  untouched = readings(tab)
  for key in ["a", "up"] { tab.press_in("Play", key) }
  valve = tab.bounding_box("Main A")
  tab.finger_down(css("main"), valve.x + 12.0, valve.y + 12.0)
  tab.finger_up()
  point_at(tab, Point { x: 3600 })
  tab.pointer_down()
  point_at(tab, Point { x: -3600 })
  tab.pointer_up()
  wait(400ms)
  expect readings(tab) == untouched and is_aimed_at(tab, Point {})

  tab.click("Back to the deck")
  expect tab.screen() == deck and tab.stored(:local, "records") == bests
  expect tab.is_visible("Tile 6") and tab.attribute("Peak heat", "aria-pressed") == "true"
  expect tab.texts(css(".fate")) == ["Peak 738°, limit 45°"]
  expect tab.texts(css(".flight-report dd"))[1] == "19"
}

test "each key steps once, wherever the focus is, and never past an end" {
  set_time_limit(480s)
  tab = land_untouched()
  tab.click("Watch the flight")
  steps = [
    ("left", "9:00"), ("right", "8:59"), ("shift+left", "9:00"),
    ("shift+right", "8:59"), ("end", "0:00"), ("right", "0:00"), ("left", "0:01"), ("home", "9:00"),
  ]

  for control in ["Play", "Timeline", "Back to the deck"] {
    for (key, reading) in steps {
      tab.press_in(control, key)
      expect clock(tab) == reading
    }
  }

  // The page leaves Alt+Right to the browser, which gives it to a slider that has the focus.
  tab.press_in("Play", "alt+right")
  expect clock(tab) == "9:00"

  tab.key_down("right")
  tab.key_repeat("right")
  tab.click("Forward one second")
  expect clock(tab) == "8:57"
  tab.click("Back one second")
  expect clock(tab) == "8:58"
}

test "nothing breaks under random use of a replay" {
  set_time_limit(480s)
  tab = land_untouched()
  tab.click("Watch the flight")
  tab.run_random_steps(60)
  expect tab.count(css("#stage")) == 1
}
